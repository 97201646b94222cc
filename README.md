# Grid Phase Concentrator
Aligns voltage angle reports from substations into common instants, and recognizes when parts of a grid have stopped turning together. It's being built: see SPEC.md and NOTES.md.
