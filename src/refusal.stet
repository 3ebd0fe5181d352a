// Why a command wasn't carried out. A refused command changes nothing.
import ./island { Square }
import ./parts { Part, Rank }

pub type Refusal =
  | unknown_command
  | usage(Text)
  | busy
  | bad_name
  | name_taken
  | island_full
  | share_taken
  | too_many_joins
  | wrong_key
  | already_signed_in
  | not_signed_in
  | bad_square
  | bad_number
  | bad_part
  | bad_arrivals
  | bad_tolerance
  | bad_choice
  | at_sea(Square)
  | already_planted(Square)
  | no_spare_station
  | no_station(Square)
  | no_tremor_yet
  | no_such_tremor(Int, Rank)
  | tremor_closed(Part)
  | not_recorded(Part)
  | no_trace(Square)
  | nothing_picked
  | already_published(Square)
  | no_such_reading(Int)
  | no_readings_by(Text)
  | prediction_too_large
  | first_season

pub fn Refusal.message(self) -> Text {
  match self {
    :unknown_command => "That isn't a command. Try: help"
    :usage(form) => "Usage: {form}"
    :busy => "The server is too busy for that. Try again later."
    :bad_name => "A name has 2 to 16 letters, digits or _, and starts with a letter."
    :name_taken => "That name is taken."
    :island_full => "The island has no room for more observers."
    :share_taken => "The island is filling up, and your address has had its share of names."
    :too_many_joins => "Too many observers have joined from your address. Try in an hour."
    :wrong_key => "That name and key don't match."
    :already_signed_in => "You're signed in already."
    :not_signed_in => "Only an observer can do that. Type: join NAME"
    :bad_square => "A square is a letter and a number, from A1 to Z20."
    :bad_number => "That should be a whole number."
    :bad_part => "That should be a number such as 7, or 7b for a second quake."
    :bad_arrivals => "Arrivals are seconds from 0 to 75, and the fast wave's comes first."
    :bad_tolerance => "A tolerance is from 1 to 5 seconds."
    :bad_choice => "Choose readings like this: only 1 3, without bob, or agreed"
    :at_sea(square) => "{square} is at sea."
    :already_planted(square) => "You have a station at {square} already."
    :no_spare_station => "All your stations are planted. Lift one first."
    :no_station(square) => "You have no station at {square}."
    :no_tremor_yet => "Nothing has shaken yet. While you wait, try: practice"
    :no_such_tremor(number, rank) => "There's no tremor {number}{parts.suffix(rank)} on record."
    :tremor_closed(part) => "Tremor {part} is closed."
    :not_recorded(part) => "You had no station up during tremor {part}."
    :no_trace(square) => "You had no station at {square} during that tremor."
    :nothing_picked => "There's no new pick to publish."
    :already_published(square) => "Your reading from {square} is published, and that's final."
    :no_such_reading(number) => "There's no reading {number} to choose."
    :no_readings_by(name) => "There's no reading by {name} to choose."
    :prediction_too_large => "A prediction covers 40 squares at most. Erase some first."
    :first_season => "The faults stay hidden until the first season ends."
  }
}
