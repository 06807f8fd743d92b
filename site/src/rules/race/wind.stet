// The hail that the wind blows onto a sheltered roof. enough_hail.stet proves that it's enough.
part of race

// A rival who stayed overhead could keep nearly all of a storm's hail off a cabin. So a cabin
// that's loading is sure of one stone a beat, and the wind blows it in if it hasn't fallen. An open
// roof catches three times that. A cabin that's rocking is light by choice, and gets no help.
fn Race.blow_hail_in(edit self) {
  claim only_gains_hail(old @cabins, @cabins)
  claim every at in 0..@cabins.size { gets_its_share(old self, self, at) }
  claim every at, was in old @cabins { was.swing.is_steady() or @cabins[at].heap == was.heap }

  if not is_beat(@tick) { return }
  for at in 0..@cabins.size {
    load = @cabins[at].load()
    @shares[at] = if @course.is_loading(@cabins[at]) { min(@shares[at], load) + 1 } else { 0 }
    if load < min(@shares[at], capacity) and @cabins[at].swing.is_steady() {
      @cabins[at].receive(:sky)
      @hailed += 1
    }
  }
}
