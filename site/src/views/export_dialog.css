.export { --code-max-height: 26dvh; width: min(720px, 94vw); max-width: none; }
.alert { display: flex; align-items: center; justify-content: space-between; }
.alert p { margin: 0; }
