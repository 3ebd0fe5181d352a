// Turns a line from a player into a request. Letter case never matters.
import ./observers { Name }
import ./refusal { Refusal }

pub table Verb | arguments: Str | purpose: Str {
  join         | "NAME"         | "become an observer, and get a key"
  login        | "NAME KEY"     | "come back as that observer"
  help         | ""             | "show this list"
  quit         | ""             | "leave"
}

pub fn Verb.usage(self) -> Text { "{@name} {@arguments}".trim_end() }

pub type Request = join(Name) | login(Name, Text) | help | quit

pub fn parse(line: [u8]) -> Request {
  text = line.utf8_lossy().lower_ascii()
  words = text.words().list()
  verb = Verb.from_name(words.first() else "") else fail Refusal.unknown_command

  match (verb, words[1..]) {
    (:join, [name]) => :join(parse_name(name))
    (:login, [name, key]) => :login(parse_name(name), key)
    (:help, []) => :help
    (:quit, []) => :quit
    else => fail Refusal.usage(verb.usage())
  }
}

fn parse_name(word: Str) -> Name { Name.of(word) else fail Refusal.bad_name }
