import ./helpers { phrase }

fn delivery(line: Str) -> Delivery { Delivery.of(phrase(line)) }

fn joke(kept: [Str], new: Str, asked: Str = "hat") -> Text? {
  var shop = Shop.new(), narrator = Narrator.new(each(0..4))
  for line in kept { shop.add(delivery(line)) }
  about(delivery(new), delivery(asked), shop, edit narrator)
}

const one_of_each_kind: List<Text> =
  "cat cook pie hat van key fern nose zoo mud fog yell dream xyz took".words()
    .map(word => copy word)

test "an empty shop has no joke" { expect joke([], "cat") is none }

test "any old thing figures in a joke with any new one" {
  older = "red {each(one_of_each_kind)}"
  newer = "big {each(one_of_each_kind)}"
  expect joke([older], newer) is some(text) and text.contains(older)
}

test "he notices a repeat" {
  expect joke(["nosy cook", "cat", "nosy cook"], "nosy cook") is some(text)
    and text.starts_with("That made 3.")
}

test "a thing is hurt to be asked for and overlooked" {
  expect joke(["nosy cook"], "cozy nook", asked: "a nosy cook")
    == "The nosy cook, being in plain view the whole time, looked rather hurt."
}

test "a dozen are the same thing in a joke, with or without their a" {
  expect joke(["a dozen cots"], "cousin dots", asked: "dozen cots") is some(hurt)
    and hurt.contains("rather hurt")
  expect joke(["a dozen cots", "dozen cots"], "cat") is some(text)
    and not text.contains("Meanwhile")
}

test "a thing that's hurt goes by the name that it came with" {
  (kept, asked) = each(("one nosy cook", "nosy cook"), ("nosy cook", "one nosy cook"))
  expect joke([kept], "cozy nook", asked) is some(hurt) and hurt.starts_with("The {kept},")
}

test "a thing is no bystander in a joke about a slip of paper with its name" {
  var shop = Shop.new(), narrator = Narrator.new(1)
  shop.add(:note("nosy cook"))
  shop.add(delivery("one nosy cook"))
  for _ in 0..50 {
    expect about(delivery("cat"), delivery("hat"), shop, edit narrator) is some(text)
      and not text.contains("Meanwhile")
  }
}
