// Stands in for a book's cover art, in a color that its title always has.
pub view Cover(title: Str, ...div) {
  <div class="cover" style.background-color="hsl({hue_of(title)} 42% 33%)" aria-hidden="true" ...>
    <span>{title}</span>
  </div>
}

// Rose, teal, plum, rust, navy, forest and ochre.
const hues = [338, 186, 282, 12, 222, 152, 36]

pub fn hue_of(title: Str) -> Int {
  var hash = 0
  for byte in title.bytes { hash = (hash * 31 + byte) % 9973 }
  hues[hash % hues.size]
}
