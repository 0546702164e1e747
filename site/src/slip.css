/* The mask tears the paper's bottom edge. */
.slip {
  color-scheme: light;
  padding: 1rem 1rem 1.6rem;
  background: #fff;
  color: #26221c;
  font: 0.9rem/1.4 ui-monospace, "Liberation Mono", monospace;
  mask: conic-gradient(from -45deg at bottom, #000 90deg, transparent 0) 50% / 14px 100%;
}

h2 { padding-bottom: 0.6rem; font: inherit; font-weight: 700; letter-spacing: 0.15em; text-align: center; text-transform: uppercase; border-bottom: 1px dashed #9a9386 }
p { display: flex; justify-content: space-between; gap: 0.75rem }
ul { margin: 0; padding: 0; list-style: none; outline: none }
li { position: relative; display: grid; margin-block: 0.6rem }
li button { position: absolute; right: -0.4rem; bottom: 0; color: #645d51 }
small, .blank { color: #645d51 }

.blank { padding-block: 1.5rem; text-align: center }
.item { font-weight: 700 }
.item :first-child { overflow-wrap: anywhere }
.total { padding-top: 0.6rem; border-top: 1px dashed #9a9386; font-size: 1.3rem; font-weight: 700 }
.change { font-size: 1.1rem; font-weight: 700 }

.stamp {
  width: fit-content;
  margin: 1rem auto 0;
  padding: 0.15rem 0.7rem;
  border: 3px double;
  border-radius: 0.4rem;
  color: #b5230f;
  font-weight: 700;
  text-transform: uppercase;
  rotate: -4deg;
}
