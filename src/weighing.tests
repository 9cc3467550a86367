import ./contents { Item, retypings, words_of }
import ./glossary { Glossary }
import ./samples { shades }

test "on a shelf of one bag, socks are still ordinary" {
  var rarity = Rarity()
  rarity.count_bag(Glossary().words_of_all(["socks", "saxophone"]))
  expect rarity.weight("sock") == 1 and rarity.weight("saxophone") == 27
}

test "a word loses weight as more bags turn up with it" {
  var rarity = Rarity()
  for n in 0..10_000 {
    var items: List<Item> = []
    if n % 2 == 0 { items.push("dates") }
    if n % 10 == 0 { items.push("laptop") }
    if n % 100 == 0 { items.push("drone") }
    if n == 0 { items.push("saxophone") }
    rarity.count_bag(Glossary().words_of_all(items))
  }

  weights = ["date", "laptop", "drone", "saxophone"].map(word => Int(rarity.weight(word)))
  expect weights == [1, 5, 19, 30]
}

// Returns the weight of a one-word item on a shelf of `bags`, when `holders` of them have it.
fn weight_on_shelf(item: Str, holders: Int, bags: Int) -> Int {
  words = words_of(item)
  var rarity = Rarity()
  for n in 0..bags {
    rarity.count_bag(if n < holders { Set.of(words) } else { Set() })
  }

  rarity.weight(words[0])
}

test "a shade weighs what blue does, and gold, silver and olive what a drone does" {
  (holders, bags) = each((0, 0), (1, 1), (3, 40), (1, 2_000), (900, 2_000))
  for shade in shades() {
    expect (shade, weight_on_shelf(shade, holders, bags))
      == (shade, weight_on_shelf("blue", holders, bags))
  }

  for thing in ["gold", "silver", "olive"] {
    expect weight_on_shelf(thing, holders, bags) == weight_on_shelf("drone", holders, bags)
  }
}

test "another letter of the same group changes no everyday word" {
  for word in everyday {
    for retyped in retypings(word) {
      expect (retyped, words_of(retyped)) == (retyped, words_of(word))
    }
  }

  for word in retypings("أحذية عباية قميص clothing").flat_map(each => words_of(each)) {
    expect (word, is_built_in_everyday(word)) == (word, true)
  }
}
