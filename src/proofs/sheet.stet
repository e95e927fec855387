// Why sorting a sheet's entries doesn't change which of them win.
part of sheet

proof fn sorting_keeps_winners(sorted: [Entry], written: [Entry], light: Light, cue: Cue) {
  require keeps_ties(sorted, written, (a, b) => a.cue.frame < b.cue.frame)
  claim is_given(sorted, light, cue) == is_given(written, light, cue)

  if written.find_last_where(entry => entry.sets(light) and entry.cue.frame == cue.frame)
      is some(j) {
    prove sorted.has(written[j])
    if sorted.find_last_where(entry => entry.sets(light) and entry.cue.frame == cue.frame)
        is some(i) {
      prove written.has(sorted[i])
      prove sorted[i] == written[j]
    }
  }
}
