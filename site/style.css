@import "stet/look";

@palette { color: #b8402a; gray: warm }

:root {
  --font-heading: "Iowan Old Style", "Palatino Linotype", Palatino, Georgia, serif;
  --font-size: 14px;
  --wall: light-dark(#f4ecdc, #110f0d);
  --baize: #14383c;
  --brass: #dcb04e;
  --dark-brass: #8c6a1c;
  --cream: #fdf6e4;
  --loose: #2f9bd6;
  --ink: #26201b;
  background: var(--wall);
}

body { background: none }
h2 { font-family: var(--font-heading) }

/* Each bird's paint. Its coat is also its color on the tape. */
.plumage-ruby { --coat: #de4535; --wing: #8e1f22; --crest: #fbc94a }
.plumage-pip { --coat: #f6c53d; --wing: #3b3430; --crest: #e8503a }
.plumage-bruno { --coat: #b97c48; --wing: #63391f; --crest: #f09b3c }
.plumage-dash { --coat: #4aa3e8; --wing: #1f4f96; --crest: #f4583f }
.plumage-olive { --coat: #9cc04c; --wing: #527a2b; --crest: #e8503a }
.plumage-tock { --coat: #9aa3b2; --wing: #282b35; --crest: #e8503a }
.plumage-hush { --coat: #b79be6; --wing: #664aa3; --crest: #f3d9f0 }
.plumage-ziggy { --coat: #f582ad; --wing: #a82c68; --crest: #58d3c2 }

.finish-bare { --wood: #e4bf88; --gloss: 0.2 }
.finish-waxed { --wood: #d1903f; --gloss: 0.45 }
.finish-oiled { --wood: #8d4f26; --gloss: 0.7 }

.hold-jammed { --hold: #d8402b }
.hold-scraping { --hold: #eba71e }
.hold-loose { --hold: var(--loose) }
.hold-resting { --hold: #8b8578 }
