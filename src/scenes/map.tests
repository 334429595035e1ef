// How the stores' names are drawn.
import test_tabs { BoundingBox, css }
import unicode
import server/scenarios
import ../../share/catalog { BookDetails }
import ../books
import ../helpers/accounts { joined, signed_in }
import ../helpers/screens { are_apart }
import ../helpers/studio { open_studio }
import ../main { play }
import ../stores { StoreForm }

with scenarios, test_tabs

const name_on_map = ".box text:not(.price)"

test "the map tells apart two stores whose names begin alike" {
  play(() => {
    mara = open_studio().mara
    for name in ["Amazon Kindle US", "Amazon Kindle UK"] {
      _ = mara.send(Server.stores.add(StoreForm { name, base_percent: 35 }))
    }

    tab = mara.open_tab("/stores")
    expect tab.texts(css(name_on_map))[5..] == ["Amazon Kindle US", "Amazon Kindle UK"]
  })
}

// The widest letters, the narrowest, other scripts, and words that break badly.
const pieces: [Str] = [
  "W", "m", "i", "Books ", "W WWWWWWWWWWWWWWW ", "@%", "Щ", "é", "書", "📚", "a b ",
]

// A name of `length` characters. Its last one tells it apart.
fn made_up_name(piece: Int, length: Int, number: Int) -> Text {
  "{unicode.first_graphemes(pieces[piece % pieces.size].repeat(40), length - 1)}{"ABCDEFGHIJKLMNOP"[number..number + 1]}"
}

fn is_inside(inner: BoundingBox, outer: BoundingBox) -> Bool {
  outer.x <= inner.x
    and inner.x + inner.width <= outer.x + outer.width
    and outer.y <= inner.y
    and inner.y + inner.height <= outer.y + outer.height
}

test "any name of up to 24 characters is whole, any other keeps its ends, and all stay in place" {
  set_time_limit(2m)
  length = each(8, 12, 13, 24, 25, 40)
  play(() => {
    (manager, ann) = (signed_in("manager"), joined("ann"))
    book = ann.send(Server.books.add(BookDetails { title: "The Duke", price: 999.99 }))
    tab = ann.open_tab("/")
    var names = List<Text>()
    for number in 0..14 {
      names.push(made_up_name(number, length, number))
      _ = manager.send(Server.stores.add(StoreForm { name: names[number], base_percent: 35 }))
      tab.visit("/books/{book}")
      expect are_apart(tab.bounding_boxes(css(".box rect")))
    }

    for at, shown in tab.texts(css(name_on_map)) {
      match shown.cut_text("…") {
        (whole, none) => expect whole == names[at]
        (start, some(end)) => {
          expect length > 24 and start.char_count() >= 8 and end.char_count() >= 8
          expect names[at].starts_with(start) and names[at].ends_with(end)
        }
      }
    }

    for width in [1280, 390] {
      tab.resize(width, 800)
      (frames, prices) =
        (tab.bounding_boxes(css(".box rect")), tab.bounding_boxes(css(".box .price")))
      for at, name in tab.bounding_boxes(css(name_on_map)) {
        expect is_inside(name, frames[at]) and is_inside(prices[at], frames[at])
        expect not name.overlaps(prices[at])
      }

      // The chart names the same stores.
      if length <= 24 { expect not tab.overflows_horizontally(css(".names span")) }
      expect are_apart(tab.bounding_boxes(css(".names span")))
    }
  })
}
