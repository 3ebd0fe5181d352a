// Handles one connection. Every reply or piece of news ends with an empty line, and a refusal
// begins with "! ". A command that changes something is answered only once the change is on disk.
import cores
import error
import net
import server/account
import server/listener
import server/rate
import server/rules
import ./calendar { TremorNumber }
import ./commands
import ./help
import ./news
import ./observers { Name }
import ./protocol { Query, Request }
import ./refusal { Refusal }
import ./state { database, Origin }

const max_line_size = 1_024

// This only slows an address down. `State.join` keeps it from taking all the names.
const joins = rate.Rate { name: "joins", n: 30, per: 1h }

pub const options: listener.Options = listener.Options {
  idle_timeout: 1h,
  request_read_timeout: 2m,
  shutdown_timeout: 4s,
  files_per_connection: 0,
}

type Session {
  origin: Origin,
  observer: Name? = none,
  has_sent_command: Bool = false,
  is_over: Bool = false,
}

pub fn handle_connection(edit connection: listener.Connection) {
  origin = connection.address().map(address => account.source_of(address)) else 0
  var session = Session { origin }
  connection.send("{help.welcome}\n\n")
  var last_told = database.state().latest
  while not session.is_over {
    (bulletin, latest) = news_since(last_told, session.observer)
    last_told = latest
    if bulletin is some(text) { connection.send("{text}\n\n") }

    next_tremor = database.watch(state => state.latest != latest) catch _ {
      fail listener.EndReason.aborted
    }

    connection.mark_idle()  // A shutdown doesn't wait for a connection that is between requests.
    line = connection.read_line_or(max_line_size, next_tremor.key, () => next_tremor.is_due())
      else continue
    if line.trim().is_empty() { continue }
    connection.flush()  // This command may wait for the disk, and earlier replies mustn't.
    connection.send("{session.reply_to(line)}\n\n")
  }
}

// Returns the news, if there is any, and the tremor that it goes up to.
fn news_since(last_told: TremorNumber, viewer: Name?) -> (Text?, TremorNumber) {
  state = database.state()
  if state.latest == last_told { return (none, last_told) }
  (news.since(state, viewer, last_told), state.latest)
}

fn Session.reply_to(edit self, line: [u8]) -> Text {
  reply = @run(protocol.parse(line)) catch e {
    match e {
      // Whoever begins this way may speak another protocol, so their next lines mustn't be run.
      Refusal(:unknown_command) if not @has_sent_command => {
        @is_over = true
        "! That isn't a command. Connect again, and begin with: help"
      }
      Refusal(refusal) => "! {refusal.message()}"
      error.Error(failure) => {
        Log.line("a command failed: {failure}")
        if failure.had_no_effect() {
          "! The server couldn't do that just now. Try again later."
        } else {
          "! The server can't tell whether that was saved. Check before you try again."
        }
      }
    }
  }

  @has_sent_command = true
  reply
}

fn Session.run(edit self, request: Request) -> Text {
  match request {
    :join(name) => @join(name)
    :login(name, key) => @log_in(name, key)
    :query(query) => answer(@observer, query)
    :action(action) => {
      name = commands.signed_in(@observer)
      database.change(rules.no_caller(), (state, _) => commands.perform(edit state, name, action))
    }
    :quit => {
      @is_over = true
      "The needles scribble on."
    }
  }
}

// On a crowded island a survey takes a while, and other players mustn't have to wait for it.
fn answer(viewer: Name?, query: Query) -> Text {
  state = database.state()
  cores.compute(() => commands.answer(state, viewer, query)) else fail Refusal.busy
}

fn Session.join(edit self, name: Name) -> Text {
  if @observer is not none { fail Refusal.already_signed_in }
  if not rate.spend(joins, "{@origin}", 1) { fail Refusal.too_many_joins }
  key = observers.new_key()
  database.change(rules.no_caller(), (state, _) => {
    state.join(name, key, @origin)
  }) catch error.Error(e) {
    if e.had_no_effect() { fail e }

    // If it was saved, the name is no use without its key.
    Log.line("a join may not have been saved: {e}")
    return """
      ! The server can't tell whether that was saved. Keep this line, and try it later.
      If it's refused, join again.
      login {name} {key}
      """
  }

  @observer = name
  """
    Welcome, {name}. Look at the island, and plant three stations: island, guide, help
    Keep this line, since it's the only way back in:
    login {name} {key}
    """
}

fn Session.log_in(edit self, name: Name, key: Str) -> Text {
  if @observer is not none { fail Refusal.already_signed_in }
  if not (database.state().observers.get(name) is some(observer) and observer.has_key(key)) {
    @is_over = true
    fail Refusal.wrong_key
  }

  @observer = name
  "Welcome back, {name}."
}

pub fn send_goodbye(socket: net.Conn, reason: listener.EndReason) {
  message = match reason {
    :full => "The server is full. Try again later."
    :idle => "You've been quiet for a long time. Goodbye."
    :too_long => "That line is too long. Goodbye."
    :draining => "The server is stopping. Goodbye."
    :stopped(_) | :closed | :aborted => return
  }

  _ = Net.write(socket, "! {message}\n\n")
}
