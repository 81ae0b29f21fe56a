@import "stet/look";
@import "./styles/frame.css";
@import "./styles/masthead.css";
@import "./styles/paste.css";
@import "./styles/charts.css";
@import "./styles/fold.css";
@import "./styles/export.css";

@palette { color: #d9622b; gray: cool }

:root {
  --gutter: clamp(0.75rem, 2.5vw, 2rem);
  --night: #0d1528;
  --ground: light-dark(#f3f4f7, #090d17);
  --background: light-dark(#fff, #131a2a);
  --card: light-dark(#fff, #131a2a);
  --curve: light-dark(#c8480f, #ffa062);
  --cool: light-dark(#2563b0, #7db4ff);
  --flag: light-dark(#c2185b, #ff7aa8);
  --hatching: repeating-linear-gradient(135deg, #8892a655 0 1px, transparent 1px 7px);
}
