// What the server tells a player about the game.
import ./protocol { Verb }

pub const welcome = """
  THE SCRIBBLING NEEDLES
  The island is restless, and nobody knows where its faults run.
  New here? Type: join NAME     Been before? login NAME KEY     Lost? help
  """

pub fn commands() -> Text {
  Verb.all.map(verb => "{verb.usage().pad_end(38)}{verb.purpose}").join("\n")
}
