aside {
  display: grid;
  grid-template-columns: repeat(auto-fit, minmax(17rem, 1fr));
  gap: 0.75rem;
  align-items: start;
}

header { display: flex; align-items: baseline; justify-content: space-between }
header button { font-size: 0.8rem }
h2 { font-size: 1.1rem }

label {
  display: flex;
  align-items: center;
  justify-content: space-between;
  gap: 0.5rem;
  margin: 0;
  font-weight: normal;
}

label small { display: block; font-size: 0.8rem; line-height: 1.2 }
label b { font-weight: 600 }
input[inputmode] { flex: none; width: 4rem; text-align: right }
input[type="range"] { display: block; width: 100%; min-height: 1.5rem; margin: 0 }
input:invalid { border-color: var(--destructive); outline-color: var(--destructive) }
.weight { margin-top: 0.9rem }
.requirements { display: grid; gap: 0.6rem }

/* The margins match the travel of the slider's thumb. */
.leads {
  display: flex;
  height: 1rem;
  margin: 0 7px 0.2rem;
  overflow: hidden;
  border-radius: 3px;
  background: var(--secondary);
  forced-color-adjust: none;
}

.leads span {
  flex-basis: 0;
  overflow: hidden;
  background: var(--lantern);
  color: white;
  font-size: 0.68rem;
  line-height: 1rem;
  text-align: center;
  text-overflow: ellipsis;
  white-space: nowrap;
}

.leads span + span { box-shadow: inset 1px 0 var(--card) }
.tipping, .off-scale { margin-inline: 7px; overflow-wrap: anywhere }

.tick-boxes {
  display: grid;
  grid-template-columns: repeat(auto-fill, minmax(7.5rem, 1fr));
  gap: 0.25rem;
  margin-top: 0.5rem;
  overflow-wrap: anywhere;
}
