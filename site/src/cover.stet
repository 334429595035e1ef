// Stands in for a book's cover art, in a color that its title always has.
pub view Cover(title: Str, ...div) {
  <div class="cover" style.background-color="hsl({hue_of(title)} 42% 33%)" aria-hidden="true" ...>
    <span>{title}</span>
  </div>
}

// Teal through plum to rust, leaving out the greens and yellows.
pub fn hue_of(title: Str) -> Int {
  var hash = 0
  for byte in title.bytes { hash = (hash * 31 + byte) % 9973 }
  (185 + hash % 200) % 360
}
