@import "stet/look";
@import "./styles/drawing.css";
@import "./styles/book.css";
@import "./styles/pairs.css";
@import "./styles/editor.css";
@import "./styles/review.css";
@import "./styles/sheet.css";

@palette { color: #0b6a8f }

:root { --radius: .7rem; --font-heading: Charter, "Bitstream Charter", Georgia, serif }

.shell > header { --background: #0d2b45; background: var(--background) }
.shell > header nav a:is(:hover, [aria-current]) { background: #ffffff1c }
.shell .waiting-count { color: #0d2b45; background: #ffc24b; font-weight: 600 }
h1, hgroup, blockquote, .alert, .lineup, .proposal-check, .pair-notes { overflow-wrap: anywhere }

.short-form { max-width: 28rem }

.welcome {
  display: grid;
  grid-template-columns: repeat(auto-fit, minmax(min(20rem, 100%), 1fr));
  gap: 2rem 4rem;
  align-items: center;
  max-width: 62rem;
  min-height: 100dvh;
  margin-inline: auto;
  padding: 1.5rem;
}
@media (max-width: 48rem) {
  .welcome .day-and-night { grid-template-columns: repeat(4, 1fr); gap: .4rem }
}

.sign-in { width: 100%; max-width: 24rem; margin-inline: auto }
.signed-out { visibility: hidden }
.sign-in-again { width: 26rem; border: 0; background: none; box-shadow: none }
.sign-in-again[open] { display: grid; gap: 1rem }
.sign-in-again > .row { order: -1 }
.sign-in-again::backdrop { background: var(--background) }
fieldset[name=code] { display: contents }
