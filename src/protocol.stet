// Turns a line from a player into a request. Letter case never matters.
import ./calendar { TremorNumber }
import ./choices { Choice, Selector }
import ./island { Square }
import ./observers { Name }
import ./parts { Part, Rank }
import ./predictions { Erasure }
import ./refusal { Refusal }
import ./seismogram { Arrivals }
import ./sheets { Pick }
import ./waves { Second, Tolerance }

const default_tolerance = 2

pub table Verb | arguments: Str                  | purpose: Str {
  join         | "NAME"                          | "become an observer, and get a key"
  login        | "NAME KEY"                      | "come back as that observer"
  island       | ""                              | "see the island and its stations"
  plant        | "SQUARE"                        | "set up one of your three stations"
  lift         | "SQUARE"                        | "pick one up, to plant elsewhere"
  status       | ""                              | "see which tremors are open"
  trace        | "[TREMOR]"                      | "see what your stations recorded"
  pick         | "TREMOR SQUARE FAST SLOW [TOL]" | "mark the two arrivals, in private"
  publish      | "TREMOR [SQUARE]"               | "make your picks public, for good"
  readings     | "[TREMOR [FIRST]]"              | "list what has been published"
  map          | "[TREMOR [CHOICE]]"             | "see the squares that fit its readings"
  survey       | "[CHOICE]"                      | "see all the season's maps in one"
  predict      | "[SQUARE...]"                   | "draw a fault through these squares"
  erase        | "SQUARE... | all"               | "rub out the line through them, or all"
  faults       | ""                              | "see the last season's faults"
  scores       | ""                              | "see who leads the season"
  practice     | "[N [FAST SLOW]]"               | "try a practice trace, and check it"
  guide        | ""                              | "learn how to play"
  help         | ""                              | "show this list"
  quit         | ""                              | "leave"
}

pub fn Verb.usage(self) -> Text { "{@name} {@arguments}".trim_end() }

// A query only reads. An action changes something, on behalf of an observer.
pub type Request = join(Name) | login(Name, Text) | quit | query(Query) | action(Action)

// Where a tremor or a part is optional, none means the latest tremor, or its main part.
pub type Query =
  | help
  | guide
  | island
  | status
  | trace(TremorNumber?)
  | readings(Part?, first: Int)
  | map(Part?, Choice)
  | survey(Choice)
  | prediction
  | last_faults
  | scores
  | practice(Int)
  | check_practice(Int, Rank, Arrivals)

pub type Action =
  | plant(Square)
  | lift(Square)
  | pick(Part, Square, Pick)
  | publish(Part, Square?)
  | predict(corners: List<Square>)
  | erase(Erasure)

pub fn parse(line: [u8]) -> Request {
  text = line.utf8_lossy().lower_ascii()
  words = text.words().list()
  verb = Verb.from_name(words.first() else "") else fail Refusal.unknown_command

  match (verb, words[1..]) {
    (:join, [name]) => :join(parse_name(name))
    (:login, [name, key]) => :login(parse_name(name), key)
    (:island, []) => :query(:island)
    (:plant, [square]) => :action(:plant(parse_square(square)))
    (:lift, [square]) => :action(:lift(parse_square(square)))
    (:status, []) => :query(:status)
    (:trace, []) => :query(:trace(none))
    (:trace, [tremor]) => :query(:trace(parse_tremor(tremor)))
    (:pick, [part, station, fast, slow, ..]) if words.size <= 6 => {
      pick = Pick { arrivals: parse_arrivals(fast, slow), tolerance: parse_tolerance(words.get(5)) }
      :action(:pick(parse_part(part), parse_square(station), pick))
    }
    (:publish, [part]) => :action(:publish(parse_part(part), none))
    (:publish, [part, station]) => :action(:publish(parse_part(part), parse_square(station)))
    (:readings, []) => :query(:readings(none, 1))
    (:readings, [part]) => :query(:readings(parse_part(part), 1))
    (:readings, [part, first]) => :query(:readings(parse_part(part), parse_number(first)))
    (:map, []) => :query(:map(none, :all))
    (:map, [part, ..]) => :query(:map(parse_part(part), parse_choice(words[2..])))
    (:survey, choice) => :query(:survey(parse_choice(choice)))
    (:predict, []) => :query(:prediction)
    (:predict, corners) => :action(:predict(corners.map(word => parse_square(word))))
    (:erase, ["all"]) => :action(:erase(:all))
    (:erase, [_, ..]) => :action(:erase(:line(words[1..].map(word => parse_square(word)))))
    (:faults, []) => :query(:last_faults)
    (:scores, []) => :query(:scores)
    (:practice, []) => :query(:practice(1))
    (:practice, [drill]) => :query(:practice(parse_ranked(drill).0))
    (:practice, [drill, fast, slow]) => {
      (number, rank) = parse_ranked(drill)
      :query(:check_practice(number, rank, parse_arrivals(fast, slow)))
    }
    (:guide, []) => :query(:guide)
    (:help, []) => :query(:help)
    (:quit, []) => :quit
    else => fail Refusal.usage(verb.usage())
  }
}

fn parse_name(word: Str) -> Name { Name.of(word) else fail Refusal.bad_name }

fn parse_square(word: Str) -> Square { Square.parse(word) else fail Refusal.bad_square }

fn parse_number(word: Str) -> Int { word.to_int() else fail Refusal.bad_number }

// Reads 7 or 7b.
fn parse_ranked(word: Str) -> (Int, Rank) {
  number = word.trim_suffix("b").to_int() else fail Refusal.bad_part
  (number, if word.ends_with("b") { parts.second_rank } else { parts.main_rank })
}

fn parse_part(word: Str) -> Part {
  (number, rank) = parse_ranked(word)
  Part { tremor: TremorNumber.of(number) else fail Refusal.no_such_tremor(number, rank), rank }
}

// Either part's name stands for the whole tremor.
fn parse_tremor(word: Str) -> TremorNumber {
  (number, _) = parse_ranked(word)
  TremorNumber.of(number) else fail Refusal.no_such_tremor(number, parts.main_rank)
}

fn parse_arrivals(fast_word: Str, slow_word: Str) -> Arrivals {
  fast = Second.of(parse_number(fast_word)) else fail Refusal.bad_arrivals
  slow = Second.of(parse_number(slow_word)) else fail Refusal.bad_arrivals
  if slow < fast { fail Refusal.bad_arrivals }
  Arrivals { fast, slow }
}

fn parse_tolerance(word: Str?) -> Tolerance {
  seconds = parse_number(word else return default_tolerance)
  Tolerance.of(seconds) else fail Refusal.bad_tolerance
}

fn parse_choice(words: [Str]) -> Choice {
  match words {
    [] => :all
    ["agreed"] => :agreed
    ["only", _, ..] => :only(words[1..].map(word => parse_selector(word)))
    ["without", _, ..] => :without(words[1..].map(word => parse_selector(word)))
    else => fail Refusal.bad_choice
  }
}

fn parse_selector(word: Str) -> Selector {
  if word.to_int() is some(number) { :number(number) } else { :observer(parse_name(word)) }
}
