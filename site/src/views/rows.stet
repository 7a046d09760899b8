// The selected window's rows, to edit and to put in order.
import icons { Icon }
import extra/sortable { Sortable }
import ../rules/recording { Row }
import ../state/windows
import ./controls { IconButton }

data Entry { id: Int, at: Size, row: Row }

pub view Rows(rows: [Row]) {
  // Rows have no ids of their own. These follow them as they move, and so does the focus.
  var ids = List<Int>()
  live entries = numbered(rows, @ids)

  fn move(move: sortable.Move<Int>) {
    @ids = @entries.map(entry => entry.id)
    move.apply(edit @ids, id => id)
    windows.revise(:move_row(move.from.index, move.to.index))
  }

  fn delete(at: Size) {
    @ids = @entries.filter(entry => entry.at != at).map(entry => entry.id)
    windows.revise(:delete_row(at))
  }

  <Sortable
    class="rows"
    label="Rows"
    tabindex="-1"
    by_handle_only
    items={@entries}
    id={entry => entry.id}
    name={entry => entry.row.label}
    on.move={move(value)}
  >
    view row(entry) {
      <RowFields at={entry.at} row={entry.row} on.delete={delete(entry.at)}/>
    }
  </Sortable>
  <button class="small" on.click={windows.revise(:add_row)}>
    <Icon name={icons.plus}/>"Add row"
  </button>
}

fn numbered(rows: [Row], ids: [Int]) -> List<Entry> {
  unused = (ids.max() else 0) + 1
  List.filled_by(rows.size, at => Entry { id: ids.get(at) else (unused + at), at, row: rows[at] })
}

view RowFields(at: Size, row: Row, on.delete) {
  <div class="entry">
    <input
      class="label"
      aria-label="Label of row {at + 1}"
      value={row.label}
      on.change={windows.revise(:label(at, value))}
    />
    <label>
      <input
        type="checkbox"
        aria-label={if row.value.is_empty() { row.label } else { "{row.label}: {row.value}" }}
        aria-description="Private"
        checked={row.is_private}
        on.change={windows.revise(:privacy(at, checked))}
      />
      "Private"
    </label>
    <input
      aria-label="Value of row {at + 1}"
      placeholder="A heading has no value"
      autocomplete="off"
      value={row.value}
      on.change={windows.revise(:value(at, value))}
    />
    <IconButton icon={icons.trash_2} label="Delete row {at + 1}" on.click={on.delete()}/>
  </div>
}
