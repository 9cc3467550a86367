// Searches a list of bags or reports for an item.
import error
import ./contents { Item }
import ./glossary { Glossary }

type Search { glossary: Glossary, required: List<Text> }

// Fails with 400 if the text is left with no words.
fn Search.new(text: Str, take glossary: Glossary) -> Search {
  required = glossary.required_words(text)
  if required.is_empty() {
    fail error.bad_request("item must have a word to search for")
  }

  Search { glossary, required }
}

fn Search.finds(self, items: [Item]) -> Bool {
  items.any(item => {
    words = @glossary.words_of(item)
    @required.all(word => words.has(word))
  })
}
