// Parses a line into a request. README.md lists the commands.
import json { Json }
import ./choosing { Choices }
import ./cursor { PageSize }
import ./entries { Entry, Kind }
import ./names { Name }
import ./pantry { Ingredient }
import ./rejection { Rejection }
import ./search { Wishes }

const default_page_size = 20

pub type Request =
  | login(token: Text)
  | query(Query)
  | change(Change)
  | ingredients(restaurant: Name)
  | search(restaurant: Name, wishes: Wishes)
  | next(size: PageSize)
  | choose(dish: Name, choices: Choices)

// An owner reads their draft with a Query, and edits or publishes it with a Change.
pub type Query = get(kind: Kind, name: Name) | outline

pub type Change =
  | put(name: Name, entry: Entry, revision: Int?)
  | delete(kind: Kind, name: Name, revision: Int?)
  | publish(revision: Int)
  | discard(revision: Int)
  | correct(name: Name, ingredient: Ingredient)

// Whether the change is to one entry of the draft. The others work on a whole menu, which takes far
// more time and memory.
pub fn Change.is_edit(self) -> Bool {
  match self {
    :put(_, _, _) | :delete(_, _, _) => true
    :publish(_) | :discard(_) | :correct(_, _) => false
  }
}

pub fn parse(line: [u8]) -> Request {
  text = line.utf8() else fail Rejection(:command, "that isn't UTF-8")
  (verb, arguments) = next_word(text)
  match verb {
    "LOGIN" => :login(arguments)
    "PUT" => {
      (revision, target) = optional_revision(arguments)
      (kind, rest) = next_word(target)
      (name, body) = next_word(rest)
      :change(:put(parse_name(name), parse_entry(parse_kind(kind), body), revision))
    }
    "GET" => {
      (kind, name) = next_word(arguments)
      :query(:get(parse_kind(kind), parse_name(name)))
    }
    "DELETE" => {
      (revision, target) = optional_revision(arguments)
      (kind, name) = next_word(target)
      :change(:delete(parse_kind(kind), parse_name(name), revision))
    }
    "DRAFT" => {
      if not arguments.is_empty() { fail Rejection(:bad, "DRAFT takes no arguments") }
      :query(:outline)
    }
    "PUBLISH" => :change(:publish(parse_revision(arguments)))
    "DISCARD" => :change(:discard(parse_revision(arguments)))
    "CORRECT" => {
      (name, body) = next_word(arguments)
      :change(:correct(parse_name(name), parse_json(body)))
    }
    "INGREDIENTS" => :ingredients(parse_name(arguments))
    "SEARCH" => {
      (restaurant, wishes) = next_word(arguments)
      :search(parse_name(restaurant), parse_json(wishes))
    }
    "NEXT" => :next(if arguments.is_empty() { default_page_size } else { parse_size(arguments) })
    "CHOOSE" => {
      (dish, choices) = next_word(arguments)
      :choose(parse_name(dish), parse_choices(choices))
    }
    else => fail Rejection(:command, "there's no such command")
  }
}

// Whether the line asks for a search, even one that `parse` rejects.
pub fn is_search(line: [u8]) -> Bool { line.utf8() is some(text) and next_word(text).0 == "SEARCH" }

fn next_word(text: Str) -> (Str, Str) {
  (word, rest) = text.trim().cut(' ')
  (word, (rest else "").trim_start())
}

fn parse_name(word: Str) -> Name {
  Name.of(word) else fail Rejection(:bad, "a name is 1 to 64 of a-z, 0-9 and -")
}

fn parse_revision(word: Str) -> Int {
  word.parse_digits(10) else fail Rejection(:bad, "give the draft's revision")
}

// Returns the revision that an edit begins with, if any, and the rest. A malformed one stays in the
// rest, where it's rejected as a kind.
fn optional_revision(arguments: Str) -> (Int?, Str) {
  (word, rest) = next_word(arguments)
  if word.parse_digits(10) is some(revision) { (revision, rest) } else { (none, arguments) }
}

fn parse_size(word: Str) -> PageSize {
  if word.parse_digits(10) is some(number) and PageSize.of(number) is some(size) { return size }
  fail Rejection(:bad, "a page has 1 to {cursor.max_page_size} dishes")
}

fn parse_kind(word: Str) -> Kind {
  Kind.from_name(word)
    else fail Rejection(:bad, "the kinds are: {Kind.all.map(kind => kind.name).join(", ")}")
}

// allow(mass-assignment): an owner is meant to set every field of an entry.
fn parse_entry(kind: Kind, body: Str) -> Entry {
  match kind {
    :ingredient => :ingredient(parse_json(body))
    :group => :group(parse_json(body))
    :dish => :dish(parse_json(body))
  }
}

fn parse_choices(body: Str) -> Choices {
  choices = parse_json<Choices>(body)
  for group, names in choices {
    if Set.of(names).size < names.size { fail Rejection(:bad, "{group} has an option twice") }
  }

  choices
}

// This is strict, because skipping a misspelled field could drop an ingredient or an exclusion.
fn parse_json<T: Json + Owned>(body: Str) -> T {
  json.decode_strict<T>(body) catch e { fail Rejection(:bad, "{e}") }
}
