// The made-up apps that recordings are built from. None of these details is a real person's.
import ../rules/recording { Blueprint, Look, MockWindow, Pose, Row }
import ../rules/rect { Offset }
import ../rules/span { Span }
import ../rules/track { Track }

pub table App | title: Str     | look: Look | width: Offset | height: Offset {
  help_desk   | "Help desk"    | :form      | 470           | 400
  chat        | "Live chat"    | :chat      | 370           | 232
  notice      | "Notice"       | :notice    | 350           | 124
  terminal    | "Terminal"     | :terminal  | 500           | 260
  settings    | "Bot settings" | :form      | 430           | 232
  members     | "Members"      | :form      | 440           | 300
  blank       | "Blank window" | :form      | 400           | 240
}

pub fn App.blueprint(self) -> Blueprint {
  Blueprint { title: @title, look: @look, width: @width, height: @height, rows: @rows() }
}

pub fn App.window(self, id: Int, span: Span, take path: Track<Pose>) -> MockWindow {
  @blueprint().window(id, span, path)
}

fn heading(label: Str) -> Row { Row { label } }
fn plain(label: Str, value: Str) -> Row { Row { label, value } }
fn private(label: Str, value: Str) -> Row { Row { label, value, is_private: true } }

fn App.rows(self) -> List<Row> {
  match self {
    :help_desk => help_desk_rows
    :chat => chat_rows
    :notice => [heading("Saving your changes…"), plain("Progress", "Nearly there")]
    :terminal => terminal_rows
    :settings => settings_rows
    :members => members_rows
    :blank => []
  }
}

const help_desk_rows: List<Row> = [
  heading("Ticket 4821: charged twice"),
  plain("Status", "Open"),
  plain("Opened", "Tuesday, 9:14"),
  plain("Plan", "Family, yearly"),
  heading("Customer"),
  private("Name", "Marisol Okafor"),
  plain("Joined", "March 2021"),
  private("Email", "m.okafor@example.com"),
  plain("Language", "English"),
  heading("Billing"),
  private("Card", "4242 4242 4242 4242"),
  plain("Charged", "$59.00, twice"),
  plain("Action", "Refund one charge"),
  plain("Reason", "Duplicate payment"),
]

const chat_rows: List<Row> = [
  plain("You", "Can you confirm these?"),
  private("Phone", "+1 202 555 0147"),
  plain("Country", "United States"),
  private("Address", "18 Alder Row, Fairview"),
  plain("Customer", "Yes, that's me!"),
]

const terminal_rows: List<Row> = [
  plain("$", "bot keys list"),
  private("Old key", "demo-7Hq2-xK9m-Lp04-vB6t"),
  plain("$", "bot keys revoke --all"),
  plain("Done", "1 key revoked"),
  plain("$", "bot keys create"),
  plain("Scope", "read, post, moderate"),
  private("New key", "demo-Zr81-cW3n-Ty57-aD2e"),
  plain("Expires", "in 90 days"),
  plain("$", "bot restart"),
  plain("Done", "back online"),
]

const settings_rows: List<Row> = [
  heading("Welcome bot"),
  private("Owner", "t.lindqvist@example.org"),
  plain("Channel", "#introductions"),
  private("Webhook", "example.org/hook/91f3a7"),
  plain("State", "Running"),
]

const members_rows: List<Row> = [
  heading("Joined this week"),
  private("juniper", "june.abara@example.com"),
  plain("Posts", "12, none flagged"),
  plain("Badges", "Helpful, Early bird"),
  private("moss_art", "h.tanaka@example.net"),
  plain("Posts", "3, none flagged"),
  plain("Badges", "None yet"),
  heading("Flagged"),
  private("deals4u", "win.big@example.org"),
  plain("Posts", "214, all flagged"),
  private("Last IP", "203.0.113.58"),
  plain("Action", "Ban and remove posts"),
]
