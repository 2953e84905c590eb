// Owners' names in the drawings. Only `stet test --browser` has a layout to measure.
import test_tabs { BrowserTab, browser_only, css }
import server/scenarios
import ../share/chain { Padlock, Point }
import ../share/chains { gate_end, padlock, point, post_end }
import ./helpers { add_company, record_chain }
import ./main { play }
import ./setups { Setup, farms }

with scenarios

test "two companies whose names begin alike are told apart in every drawing" with test_tabs {
  play(() => {
    here = farms()
    names: List<Text> = ["Ann", "Northern Illinois Gas", "Northern Illinois Power"]
    (gas, power) =
      (add_company(here.supervisor, names[1], :blue), add_company(here.supervisor, names[2], :blue))
    record_chain(here.gus, here.ridge, [
      padlock(:landowner, post_end, 1),
      padlock(:company(gas), 1, gate_end),
      padlock(:company(power), 1, 2),
    ])

    tab = here.gus.open_tab("/gates/{here.ridge}")
    expect owners_in(tab, "figure") == names
    expect owners_in(tab, ".repair-plan") == names + ["Valley Power"]
    for screen in ["record", "history"] {
      tab.visit("/gates/{here.ridge}/{screen}")
      expect owners_in(tab, "main") == names
    }

    expect owners_in(here.ann.open_tab("/"), "li:nth-child(2)") == names
  })
}

fn owners_in(tab: BrowserTab, part: Str) -> List<Text> { tab.texts(css("{part} .owner")) }

test "names that fit stay on one line, and leave the drawing its usual size" with test_tabs {
  play(() => {
    here = farms()
    (water, power) = (
      add_company(here.supervisor, "Brookwood Water Co"),
      add_company(here.supervisor, "Greenwood Power Co"),
    )
    record_chain(here.gus, here.ridge, [
      padlock(:company(water), post_end, 1),
      padlock(:company(power), 1, gate_end),
      padlock(:landowner, post_end, 1),
    ])

    tab = here.gus.open_tab("/gates/{here.ridge}/history")
    expect tab.count(css("tspan")) == 0
    expect tab.attribute(css(".chain-picture"), "viewBox") == "-64 -72 496 304"
  })
}

// ## Names of every kind

table Letter | text: Str {
  usual      | "n"
  narrow     | "i"
  capital    | "H"
  widest     | "W"
  accented   | "é"
  cyrillic   | "Щ"
  han        | "電"
  emoji      | "🐄"
}

// A padlock whose owner's name and marking repeat one letter.
data Hung {
  letter: Letter,
  length: Int where 1 <= it <= 60,
  word_length: Int where 1 <= it <= 60,
  marking_length: Int where 0 <= it <= 20,
  from: Point,
  to: Point,
}

type FewHung = List<Hung> where 1 <= it.size <= 6

// Its first letter makes it differ from the others.
fn Hung.name(self, position: Int) -> Text {
  var name = "{Char(u8(65 + position))}"
  for i in 1..@length {
    is_space = (i + 1) % (@word_length + 1) == 0 and i < @length - 1
    name.add(if is_space { " " } else { @letter.text })
  }

  name
}

// Opens a screen that shows this chain in a single drawing.
fn open_drawing(here: Setup, hung: [Hung], screen: Str) -> BrowserTab {
  chain = List.filled_by(hung.size, i => Padlock {
    owner: :company(add_company(here.supervisor, hung[i].name(i))),
    from: hung[i].from,
    to: hung[i].to,
    marking: hung[i].letter.text.repeat(hung[i].marking_length),
  })

  record_chain(here.gus, here.ridge, chain)
  here.gus.open_tab("/gates/{here.ridge}/{screen}")
}

test "a drawing gives any name and any marking whole" (hung: FewHung) with test_tabs {
  set_time_limit(2m)
  play(() => {
    tab = open_drawing(farms(), hung, "history")
    expect owners_in(tab, "main") == List.filled_by(hung.size, i => hung[i].name(i))
    expect tab.texts(css(".marking")).filter(it => not it.is_empty())
      == hung.map(it => it.letter.text.repeat(it.marking_length)).filter(it => not it.is_empty())
  })
}

// No name runs over another, over the picture's edge, or over any of `others`.
fn expect_clear_names(tab: BrowserTab, others: Str = ".marking, .lock, .ring") {
  picture = tab.bounding_box(css(".chain-picture"))
  (names, rest) = (tab.bounding_boxes(css(".owner")), tab.bounding_boxes(css(others)))
  for i, name in names {
    expect not names[..i].any(it => it.overlaps(name)) and not rest.any(it => it.overlaps(name))
    expect picture.x <= name.x and name.x + name.width <= picture.x + picture.width
    expect picture.y <= name.y and name.y + name.height <= picture.y + picture.height
  }
}

test "in any chain with a long name, no name runs over anything" (hung: FewHung) with test_tabs {
  browser_only()
  set_time_limit(5m)
  play(() => {
    longest = Hung { ..hung[0], length: 60, marking_length: 20 }
    tab = open_drawing(farms(), [longest] + hung[1..], "record")
    for width in [1280, 390] {
      tab.resize(width, 800)
      expect_clear_names(tab)
    }
  })
}

fn twenty(letter: Letter, word_length: Int, is_row: Bool) -> List<Hung> {
  List.filled_by(20, i => Hung {
    letter,
    length: 60,
    word_length,
    marking_length: 20,
    from: point(if is_row { i } else { post_end }),
    to: point(if is_row and i < 19 { i + 1 } else { gate_end }),
  })
}

test "20 names of 60 letters keep clear, in a row or side by side" with test_tabs {
  browser_only()
  set_time_limit(5m)
  play(() => {
    hung = twenty(each(Letter.usual, Letter.widest), each(7, 60), each(true, false))
    tab = open_drawing(farms(), hung, each("record", "history"))
    for width in [1280, 390] {
      tab.resize(width, 800)
      expect_clear_names(tab)
      markings = tab.bounding_boxes(css(".marking"))
      for i, marking in markings { expect not markings[..i].any(it => it.overlaps(marking)) }
    }
  })
}

test "on a phone, a row of long names has letters as large as one of short names" with test_tabs {
  browser_only()
  play(() => {
    (here, screen) = (farms(), each("record", "history"))
    record_chain(here.gus, here.north, List.filled_by(5, i => padlock(:landowner, i, i + 1)))
    tab = open_drawing(here, twenty(:usual, 7, true), screen)
    tab.resize(390, 800)
    line = tab.bounding_boxes(css(".owner tspan"))[0]
    expect not tab.overflows_horizontally(css("html"))
    tab.visit("/gates/{here.north}/{screen}")
    expect line.height.to_fixed(1) == tab.bounding_boxes(css(".owner"))[0].height.to_fixed(1)
  })
}

test "the words beside a drawing don't cut a long name off either" with test_tabs {
  browser_only()
  play(() => {
    here = farms()
    tab = open_drawing(here, twenty(:usual, 60, false)[..2], each("record", "history"))
    tab.resize(390, 800)
    expect not tab.overflows_horizontally(css("html"))
    tab.visit("/gates/{here.ridge}")
    expect not tab.overflows_horizontally(css("html"))
      and not tab.overflows_horizontally(css("figure"))
  })
}

test "short names keep clear too, however wide their letters are" with test_tabs {
  browser_only()
  set_time_limit(5m)
  play(() => {
    letter = each(Letter.usual, Letter.capital, Letter.widest, Letter.emoji)
    count = each(1, 2, 4)
    hung = List.filled_by(count, i => Hung {
      letter,
      length: 18,
      word_length: 60,
      marking_length: 0,
      from: point(i),
      to: point(if i == count - 1 { gate_end } else { i + 1 }),
    })

    tab = open_drawing(farms(), hung, "history")
    for width in [1280, 390] {
      tab.resize(width, 800)
      expect_clear_names(tab, others: ".ring")
    }
  })
}
