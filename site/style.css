@import "stet/look";

@palette { color: #a8431f; gray: warm }

:root {
  --paper: #faf0dc;
  --page: #fffaee;
  --ink: #33222b;
  --faded: #6f5a55;
  --rule: #e2cda6;
  --rust: #a8431f;
  --help: #17706a;
  --trouble: #ac3524;
  --serif: "Iowan Old Style", "Palatino Linotype", Palatino, Georgia, "Liberation Serif", serif;
}

body { margin: 0; background: var(--paper) }
main { min-height: 100svh; padding-bottom: 14px; background: var(--paper); color: var(--ink); outline: none }
h1, h2, h3 { font-family: var(--serif); color: var(--ink) }
h1, h2, h3, p { margin: 0 }

.stage { position: relative; height: clamp(260px, 100svh - 350px, 640px); overflow: hidden; background: #56aeb6 }
.stage hgroup { position: absolute; top: 16px; left: 24px }
.stage h1 { font-size: 1.5rem; font-weight: 600; font-style: italic }
.stage hgroup p { margin: 0; font: 600 1rem var(--serif); color: var(--ink) }

.table {
  display: grid; grid-template-columns: minmax(0, 1fr) minmax(340px, 32%); gap: 20px 32px;
  max-width: 1360px; margin: 0 auto; padding: 20px 24px;
}

.mornings {
  display: grid; grid-template-columns: minmax(0, 1fr); gap: 16px;
  width: min(100% - 28px, 760px); margin: 0 auto; padding: 16px 20px;
  border: 1px solid var(--rule); border-radius: 10px; background: var(--page);
}

.eyebrow {
  font-size: .72rem; font-weight: 700; letter-spacing: .12em; text-transform: uppercase;
  color: var(--rust);
}

.centered { justify-content: center }

.alert { max-width: 40rem; margin: 14px auto 0 }

@media (max-width: 960px) {
  .table { grid-template-columns: minmax(0, 1fr) }
  .table figure { width: 100%; max-width: 520px; justify-self: center }
}

@media (max-width: 640px) {
  .stage { height: 250px }
  .stage hgroup { top: 10px; left: 14px }
  .stage h1 { max-width: 8em; font-size: 1.05rem; line-height: 1.15 }
  .stage hgroup p { font-size: .78rem }
  .table, .mornings { padding: 14px }
}
