// Reads the recipe language into statements. Names aren't looked up until resolve.stet.
import time { Date }
import unicode
import ./quantity { Quantity, Unit }

pub data Place { file: Text, line: Int }

pub Place is Shown {
  fn text(self) -> Text { "{@file}:{@line}" }
}

// Something that the cook has to mend before there can be a plan.
pub data Mistake { place: Place, message: Text }

// Two names are the same if their keys are. `text` is as the cook spelled it.
pub data Name { text: Text, key: Text, place: Place }

pub fn Name.mistake(self, complaint: Str) -> Mistake {
  Mistake { place: @place, message: "\"{@text}\" {complaint}" }
}

pub data Part { food: Name, quantity: Quantity }

// Alternatives in order of preference, each of which takes all of its parts. `nothing` has none.
pub type Alternatives = List<List<Part>>

// Some of a batch that was cooked on an earlier day.
pub data Leftover { part: Part, batch: Int, cooked_on: Date, use_by: Date, made_with: List<Name> }

pub type Statement =
  | ingredient(name: Name, contents: List<Name>)
  | recipe(name: Name, makes: Quantity, keeps: Int, needs: List<Alternatives>)
  | today(Date, Place)
  | extras(List<Name>, Place)
  | stock(Part)
  | dated_stock(Part, use_by: Date)
  | leftover(Leftover)
  | diner(name: Name, excludes: List<Name>)
  | order(diner: Name, meal: Alternatives)

// What an indented line would belong to.
type Block = closed | recipe | pantry | orders

// A line, or a piece of one. Its words are separated by single spaces.
type Phrase { text: Text, place: Place }

pub fn parse(file: Str, source: Str) -> List<Statement> {
  var statements = List<Statement>(), block = Block.closed
  for index, raw in source.trim_prefix("\u{feff}").lines() {
    line = tidy_line(raw, Place { file, line: index + 1 }) else continue
    if is_indented(raw) {
      parse_indented(line, block, edit statements)
    } else {
      block = parse_heading(line, edit statements)
    }
  }

  statements
}

// The text has a `pantry` line and no other heading. What's under it may have mistakes.
pub fn is_pantry(source: Str) -> Bool {
  headings = source.trim_prefix("\u{feff}")
    .lines()
    .filter(raw => not (raw.is_empty() or is_indented(raw) or raw.starts_with("#")))
  not headings.is_empty() and headings.all(raw => unicode.trim(raw) == "pantry")
}

fn is_indented(raw: Str) -> Bool { raw.chars.first() is some(first) and first.is_space() }

// Returns none for a blank line or a comment.
fn tidy_line(raw: Str, place: Place) -> Phrase? {
  var spaced = ""
  for character in raw.chars {
    if character != '\t' and character.is_unsafe_to_print() {
      fail Mistake { place, message: "this line has a control character in it" }
    }

    spaced.push_char(if character.is_space() { ' ' } else { character })
  }

  line = Phrase { text: spaced.words().list().join(" "), place }
  if line.text.is_empty() or line.text.starts_with("#") { return none }

  // A comment that could start anywhere would hide the peanuts in "contains red #40, peanuts".
  if line.text.has('#') {
    fail line.mistake("a # can only start a comment on a line of its own")
  }

  line
}

fn parse_heading(line: Phrase, edit statements: List<Statement>) -> Block {
  if line.text == "pantry" { return :pantry }
  if line.text == "orders" { return :orders }

  (keyword, rest) = line.first_word()
  match keyword {
    "today" => statements.push(:today(rest.date(), line.place))
    "extras" => statements.push(:extras(rest.names(), line.place))
    "plain" => for name in rest.names() { statements.push(:ingredient(name, [])) }
    "ingredient" => {
      (name, contents) = rest.around("contains", example: "ingredient butter contains milk, salt")
      statements.push(:ingredient(name.name(), contents.names()))
    }
    "diner" => {
      (name, foods) = rest.around("excludes", example: "diner Ada excludes nothing")
      excludes: List<Name> = if foods.text == "nothing" { [] } else { foods.names() }
      statements.push(:diner(name.name(), excludes))
    }
    "recipe" => {
      statements.push(parse_recipe(rest))
      return :recipe
    }
    else => fail line.mistake(
      "expected plain, ingredient, recipe, diner, today, extras, pantry or orders, "
        + "or else an indented line"
    )
  }

  :closed
}

fn parse_recipe(heading: Phrase) -> Statement {
  (name, details) = heading.around("makes", example: "recipe soup makes 6 portions")
  clauses = details.clauses()
  (makes, extra) = clauses[0].leading_quantity()
  if not extra.text.is_empty() { fail heading.mistake("\"{extra.text}\" isn't a unit") }

  example = "recipe soup makes 6 portions, keeps 2 days"
  keeps = match clauses {
    [_] => 0
    [_, clause] => {
      (days, unit) = clause.after("keeps", example).first_word()
      if unit.text is not "day" | "days" { fail heading.unlike(example) }
      heading.piece(days).whole_number()
    }
    else => fail heading.unlike(example)
  }

  :recipe(name.name(), makes, keeps, [])
}

fn parse_indented(line: Phrase, block: Block, edit statements: List<Statement>) {
  (word, rest) = line.first_word()
  if word == "or" { return continue_last_line(rest, block, edit statements) }

  match block {
    :closed => fail line.mistake("an indented line belongs under recipe, pantry or orders")
    :pantry => statements.push(parse_stock(line))
    :recipe => {
      some(:recipe(_, _, _, needs)) = edit statements.last() else panic("a recipe began this block")
      needs.push(line.alternatives())
    }
    :orders => {
      (diner, some(meal)) =
        line.text.cut(':') else fail line.mistake("expected an order such as \"Ada: soup or stew\"")
      statements.push(:order(line.piece(diner).name(), line.piece(meal).alternatives()))
    }
  }
}

fn parse_stock(line: Phrase) -> Statement {
  example = "500 g leek, use by 2027-01-20"
  match line.clauses() {
    [food] => :stock(food.part())
    [food, use_by] if not use_by.text.starts_with("batch ") =>
      :dated_stock(food.part(), use_by.after("use by", example).date())
    else => :leftover(parse_leftover(line))
  }
}

fn parse_leftover(line: Phrase) -> Leftover {
  example = "2 soup, batch 3 of 2027-01-11, use by 2027-01-13, made with leek, oil"
  clauses = line.clauses()
  [food, origin, use_by, first, ..] = clauses else fail line.unlike(example)
  (batch, cooked_on) = origin.after("batch", example).around("of", example)
  Leftover {
    part: food.part(),
    batch: batch.whole_number(),
    cooked_on: cooked_on.date(),
    use_by: use_by.after("use by", example).date(),
    made_with: [first.after("made with", example).name()] + clauses[4..].map(each => each.name()),
  }
}

fn continue_last_line(more: Phrase, block: Block, edit statements: List<Statement>) {
  match edit statements.last() {
    some(:recipe(_, _, _, needs)) if block is :recipe and not needs.is_empty() =>
      needs[needs.size - 1].append(more.alternatives())
    some(:order(_, meal)) if block is :orders => meal.append(more.alternatives())
    else => fail more.mistake("there's no line above for this \"or\" to continue")
  }
}

fn Phrase.alternatives(self) -> Alternatives {
  var alternatives: Alternatives = []
  for alternative in @split(" or ") {
    alternatives.push(
      if alternative.text == "nothing" {
        []
      } else {
        alternative.split("+").map(each => each.part())
      }
    )
  }

  alternatives
}

fn Phrase.part(self) -> Part {
  if @text.get(0) is not some('0'..='9' | '.' | '-') {
    return Part { food: @name(), quantity: quantity.one }
  }

  (wanted, food) = @leading_quantity()
  Part { food: food.name(), quantity: wanted }
}

// Returns the quantity, and what follows it.
fn Phrase.leading_quantity(self) -> (Quantity, Phrase) {
  (number, after_number) = @first_word()
  (word, after_word) = after_number.first_word()
  unit = Unit.from_name(word.lower_ascii())
  parsed = quantity.parse(number, unit else :portions) else fail @mistake(
    "\"{number}\" isn't a usable amount: write a number above 0 with at most three decimal "
      + "places, and a space before its unit"
  )
  (parsed, if unit is none { after_number } else { after_word })
}

fn Phrase.whole_number(self) -> Int {
  @text.parse_digits(10) else fail @mistake("\"{@text}\" isn't a usable whole number")
}

fn Phrase.date(self) -> Date {
  Date.parse(@text) else fail @mistake("\"{@text}\" isn't a real date, written like 2027-01-20")
}

fn Phrase.names(self) -> List<Name> { @split(",").map(each => each.name()) }

// If a name could have a heading's word in it, a misplaced heading would be read as a food.
const reserved_words: List<Text> = ["or", "nothing", "contains", "makes", "excludes"]

fn Phrase.name(self) -> Name {
  if @text.is_empty() { fail @mistake("a name is missing") }
  for word in @text.words() {
    if reserved_words.has(word) or word.bytes.any(byte => byte is ',' | '+' | ':') {
      fail @mistake("\"{word}\" can't be part of a name")
    }
  }

  Name { text: @text, key: unicode.name_key(@text), place: @place }
}

fn Phrase.first_word(self) -> (Str, Phrase) {
  (word, rest) = @text.cut(' ')
  (word, @piece(rest else ""))
}

fn Phrase.around(self, keyword: Str, example: Str) -> (Phrase, Phrase) {
  (before, some(after)) = @text.cut_text(" {keyword} ") else fail @unlike(example)
  (@piece(before), @piece(after))
}

fn Phrase.after(self, keywords: Str, example: Str) -> Phrase {
  @piece(@text.strip_prefix("{keywords} ") else fail @unlike(example))
}

// Leaves "1,000 g" whole, so that it's refused as an amount.
fn Phrase.clauses(self) -> List<Phrase> {
  pieces = @split(",")
  if pieces.size > 1 and pieces[1].text.get(0) is some('0'..='9') { [self] } else { pieces }
}

fn Phrase.split(self, separator: Str) -> List<Phrase> {
  @text.split_text(separator).map(text => @piece(text))
}

fn Phrase.piece(self, text: Str) -> Phrase { Phrase { text: text.trim(), place: @place } }

fn Phrase.mistake(self, message: Str) -> Mistake { Mistake { place: @place, message } }

fn Phrase.unlike(self, example: Str) -> Mistake {
  @mistake("expected a line such as \"{example}\"")
}
