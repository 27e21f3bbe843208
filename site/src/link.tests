import ./design { Flaw }
import ./helpers { buttons }

test "a link carries any order and weaves, in letters that need no escaping" (
  order: Draft,
  weaves: List<List<Int>>,
) {
  fragment = fragment_for(order, weaves)
  expect unpack(fragment) == Message { order, weaves }
  expect fragment[prefix.size..].bytes.all(c => c is 'a'..='z' | 'A'..='Z' | '0'..='9' | '-' | '_')
}

// People keep links, so this one has to go on opening.
test "a link is written as it always was" {
  text = `{"order":{"title":"Buttons","beads":[{"count":3,"mm":36},{"count":9,"mm":12}],"hoops":[8],"spool_mm":400},"weaves":[[0,2,3,7,4]]}`
  fragment = "order={codec.base64_url(text)}"
  expect fragment_for(buttons(), [[0, 2, 3, 7, 4]]) == fragment
  expect read(fragment) == (buttons(), [[0, 2, 3, 7, 4]])
}

test "a link that's cut off anywhere can't be read" {
  fragment = fragment_for(buttons(), [[0, 2, 3, 7, 4]])
  for size in 0..fragment.size { expect read(fragment[..size]) fails Unreadable {} }
}

test "a link's order is trimmed and refused as the form's is" {
  expect read(fragment_for(Draft { ..buttons(), title: " Buttons " }, [])).0 == buttons()
  expect read(fragment_for(Draft { ..buttons(), spool_mm: 3001 }, [])) fails Flaw.spool
  expect read(fragment_for(Draft { ..buttons(), hoops: [7] }, [])) fails Flaw.notches
}
