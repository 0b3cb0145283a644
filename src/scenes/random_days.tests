// The model of a day in Ann's life.
//
// Random steps are played against the broker. The devices do as they're told, and after each step
// they're compared with what the spec's rules say, using none of the broker's code.
import json
import random
import server/scenarios { wait, write_bytes }
import ./helpers {
  about, enroll, heard, mute_request, now_ms, post, refusal, report_request, request, restart,
  revoke, send, sign_in_device, with_broker,
}

with scenarios

// Steps are this far apart, so that no two devices tie. One is put off if a turn could begin or end
// by itself while the devices are listened to. So it's known exactly which should ring.
const step_ms = 3371

type Gadget = phone | tablet | laptop
type Setting = private | discreet | open
type Topic = family | work | lunch
type Light = off | locked | unlocked
data Note { topic: Topic, number: Int }

// What one device knows.
type Client {
  token: Text?,  // This is none once it's revoked.
  setting: Setting,
  connection: Text = "",
  light: Light? = none,  // This is none while it's disconnected.
  viewing: Topic? = none,
  touched_at: Int = 0,
  spoke_at: Int = 0,
  copies: Map<Note, Text> = Map(),
  rings_until: Map<Note, Int> = Map(),
}

// A conversation's call, with the turns that README.md says it gets.
data Round { started: Int, arrivals: Map<Int, Int> = Map(), turns: List<Turn> = [] }
data Turn { gadget: Gadget, token: Text?, number: Int, starts: Int, ends: Int }

data EarlyRead { number: Int, date: Int }

type World {
  clients: List<Client>,
  now: Int,  // When this step began.
  // How far the date has been moved on, which ages only early reads and mutes.
  clock_ahead: Int = 0,
  posted: Set<Note> = Set(),
  was_read: Set<Note> = Set(),
  waiting: Map<Topic, EarlyRead> = Map(),
  muted_until: Map<Topic, Int> = Map(),  // By the date.
  must_not_ring: Set<Note> = Set(),
  rounds: Map<Topic, Round> = Map(),
  turns: List<Turn> = [],       // Every turn since the broker started, even if its call has ended.
  shut_out: List<Client> = [],  // Handsets that have lost their tokens. Their rings go on.
}

// ## Listening to the devices

fn Client.is_connected(self, at: Int) -> Bool { @light is not none and at < @spoke_at + 60_000 }

fn Client.is_in_use(self, at: Int) -> Bool { @light == :unlocked and at - @touched_at < 120_000 }

fn Client.rank(self, at: Int) -> (Bool, Int) { (@is_in_use(at), @touched_at) }

fn Client.obey(edit self, lines: Str) {
  for line in lines.lines() {
    notice = json.parse(line)
    kind = notice.at("type").text()
    if kind == "welcome" {
      @copies.clear()
      @rings_until.clear()
    }

    if kind == "error" {
      expect line == refusal("silent") and not @is_connected(now_ms())
      @light = none
    }

    conversation = notice.at("conversation").opt_text() else continue
    topic = Topic.from_name(conversation) else panic("no such topic")
    note = Note { topic, number: notice.at("number").int() }
    match kind {
      "show" => @copies[note] =
        "{notice.at("sender").opt_text() else "-"} {notice.at("text").opt_text() else "-"}"
      "clear" => expect @copies.swap_remove(note) is not none
      "ring" => @rings_until[note] = now_ms() + notice.at("for_ms").int()
      "hush" => expect @rings_until.swap_remove(note) is not none
      else => panic("no such notice")
    }

    if @setting is not :open and @light != :unlocked { expect not line.contains("hello") }
  }
}

fn World.tell(edit self, gadget: Gadget, line: Str) {
  edit client = @clients[Int(gadget)]
  client.spoke_at = @now
  client.obey(send(client.connection, line))
}

fn World.is_viewed(self, topic: Topic) -> Bool {
  @clients.any(client => client.is_in_use(@now) and client.viewing == topic)
}

fn World.count_sounding(self) -> Int {
  now = now_ms()
  (@clients + @shut_out).count(client => client.rings_until.any((_, until) => now < until))
}

fn World.listen_and_check(edit self) {
  for edit client in @clients {
    light = client.light else continue
    client.obey(write_bytes(client.connection, "", 10ms).bytes().utf8_lossy())

    expected = match (client.setting, light) {
      (:open, _) | (:private, :unlocked) => "Bob hello"
      (:private, _) | (:discreet, :unlocked) => "Bob -"
      (:discreet, _) => "- -"
    }

    expect Set.of(client.copies.keys()) == @posted.difference(@was_read)
    expect client.copies.all((_, shown) => shown == expected)
    expect client.rings_until.all(
      (note, _) => not @must_not_ring.has(note) and client.copies.has(note)
    )
  }

  expect @count_sounding() <= 1
}

// ## Who should ring

fn Round.is_stale(self, at: Int) -> Bool { @arrivals.all((_, arrived) => at >= arrived + 300_000) }

// Whether a message that arrives then starts a new call.
fn Round.is_closed(self, at: Int) -> Bool {
  last = @turns.last() else return @is_stale(at)
  at >= last.ends + 60_000 or (@is_stale(at) and at >= last.ends)
}

fn World.drop_answered(edit self) {
  for topic, edit round in @rounds {
    round.arrivals.retain((number, _) => {
      not @was_read.has(Note { topic, number }) and not @must_not_ring.has(Note { topic, number })
    })
  }

  @rounds.retain((_, round) => not round.arrivals.is_empty())
}

// The device that a call wants then, if it's due a turn.
fn World.choice(self, round: Round, at: Int) -> Gadget? {
  if round.is_stale(at) or round.turns.any(turn => at < turn.ends + 1000) { return none }
  Gadget.all
    .filter(gadget => {
      @clients[Int(gadget)].is_connected(at) and round.turns.all(turn => turn.gadget != gadget)
    })
    .max_by(gadget => @clients[Int(gadget)].rank(at))
}

fn World.begin_turns(edit self, at: Int) {
  due = @rounds.filter((_, round) => @choice(round, at) is not none)
  first = due.values().min_by(round => (round.turns.size, round.started)) else return
  gadget = @choice(first, at) else panic("the call is due")
  token = @clients[Int(gadget)].token
  if @turns.any(turn => turn.token != token and at < turn.ends + 1000) { return }

  for topic, round in due {
    if @choice(round, at) != gadget { continue }
    number = round.arrivals.keys().max() else panic("a call has a message")
    turn = Turn { gadget, token, number, starts: at, ends: at + 10_000 }
    @rounds[topic].turns.push(turn)
    @turns.push(turn)
  }
}

// The times at which a waiting turn could begin with no step to cause it.
fn World.openings(self) -> List<Int> {
  pauses_end = @turns.map(turn => turn.ends + 1000)
  free = pauses_end.max() else return []
  changes = pauses_end
    + @clients.flat_map(client => [client.touched_at + 120_000, client.spoke_at + 60_000])
    + @rounds.values().flat_map(round => round.arrivals.values().map(arrived => arrived + 300_000))
  changes.filter(at => at <= free).sorted()
}

// Gives out each turn that can begin now, or before the next step.
fn World.plan_turns(edit self) {
  @drop_answered()
  @begin_turns(@now)
  for at in @openings() {
    if @now < at < @now + step_ms { @begin_turns(at) }
  }
}

// Whether every turn that has begun has been heard, and none begins or ends in the next 750 ms.
// Nor may a viewer have only just gone idle, since the broker heard its report a little late.
fn World.is_settled(self) -> Bool {
  for client in @clients {
    if client.viewing is not none and client.is_in_use(@now - 750) != client.is_in_use(@now + 100) {
      return false
    }
  }

  not @openings().any(at => 0 <= at - @now < 750) and not @turns.any(turn => {
    -700 < turn.starts - @now < 0 or -100 < turn.ends - @now < 750
  })
}

fn World.check_who_rings(self) {
  for gadget in Gadget.all {
    client = @clients[Int(gadget)]
    if client.light is none { continue }
    expect client.is_connected(@now)

    expected = @rounds.filter_map((topic, round) => {
      turn = try round.turns.first_where(turn => {
        turn.token == client.token and turn.starts <= @now < turn.ends
      })

      if round.arrivals.has(turn.number) { Note { topic, number: turn.number } } else { none }
    })

    expect Set.of(client.rings_until.keys()) == Set.of(expected)
  }
}

// ## What Ann and the backend do

// A device that isn't connected signs in first, unless it has been revoked.
fn World.report(edit self, gadget: Gadget, light: Light, idle_seconds: Int, viewing: Topic?) {
  edit client = @clients[Int(gadget)]
  token = client.token else return
  var lines = report_request(light.name, idle_seconds, viewing?.name)
  if client.light is none {
    client.connection = "{gadget} at {@now}"
    lines = "{request("device", [("token", token)])}\n{lines}"
  }

  client.light = light
  client.viewing = viewing
  client.touched_at = @now - idle_seconds * 1000
  @tell(gadget, lines)
  @must_not_ring.extend(@posted.filter(note => @is_viewed(note.topic)).keys())
}

// Stops using a device's connection, if it has one, and returns its name.
fn World.abandon(edit self, gadget: Gadget) -> Text? {
  _ = try @clients[Int(gadget)].light.take()
  @begin_turns(@now)  // A turn that was waiting for it doesn't wait for it to report again.
  @clients[Int(gadget)].connection
}

// What an abandoned connection was sent, apart from hushes for turns that ended before this step.
fn last_words(connection: Str) -> List<Text> {
  var words = List<Text>()
  for notice in heard(connection).split_text(", ") {
    if not notice.starts_with("hush") { words.push(notice) }
  }

  words
}

fn World.disconnect(edit self, gadget: Gadget) {
  if @abandon(gadget) is some(connection) { scenarios.close(connection) }
}

// Call this once the backend has revoked a device, or has given it a new token.
fn World.change_token(edit self, gadget: Gadget, token: Text?) {
  edit client = @clients[Int(gadget)]
  @shut_out.push(client)
  client.token = token
  client.rings_until.clear()
  if @abandon(gadget) is some(connection) { expect last_words(connection) == ["error revoked"] }
}

fn World.date(self) -> Int { @now + @clock_ahead }

fn World.read_through(edit self, topic: Topic, last: Int) {
  for number in 1..=last { @was_read.add(Note { topic, number }) }
}

fn World.read(edit self, gadget: Gadget, note: Note) {
  @tell(gadget, about("read", note.topic.name, note.number))
  in_topic = @posted.keys().filter(other => other.topic == note.topic)
  highest = in_topic.map(other => other.number).max() else 0
  @read_through(note.topic, min(note.number, highest))
  if note.number > highest and note.number > (@waiting.get(note.topic)?.number else 0) {
    @waiting[note.topic] = EarlyRead { number: note.number, date: @date() }
  }
}

fn World.post(edit self, note: Note) {
  post("ann", note.topic.name, note.number)
  if @waiting.get(note.topic) is some(early) {
    @read_through(note.topic, min(note.number, early.number))
    if note.number >= early.number { @waiting.swap_remove(note.topic) }
  }

  if not @posted.add(note) or @was_read.has(note) { return }
  if @is_viewed(note.topic) or @date() < (@muted_until.get(note.topic) else 0) {
    @must_not_ring.add(note)
    return
  }

  if @rounds.get(note.topic) is some(round) and round.is_closed(@now) { @end_call(note.topic) }
  @rounds.get_or_insert(note.topic, Round { started: @now }).arrivals[note.number] = @now
}

fn World.end_call(edit self, topic: Topic) {
  round = @rounds.swap_remove(topic) else return
  for number, _ in round.arrivals { @must_not_ring.add(Note { topic, number }) }
}

// A device that's ringing for that message ends its turn now. Any other pass does nothing.
fn World.pass(edit self, gadget: Gadget, note: Note) {
  if @clients[Int(gadget)].light is none { return }
  @tell(gadget, about("pass", note.topic.name, note.number))
  edit round = @rounds.get(note.topic) else return
  edit turn = round.turns.last() else return
  if turn.token == @clients[Int(gadget)].token
      and turn.number == note.number
      and round.arrivals.has(note.number)
      and @now < turn.ends {
    @turns[@turns.find(turn) else panic("every turn is listed")].ends = @now
    turn.ends = @now
  }
}

// Passes one of the latest turns, which may be over, from its own device or else from `other`.
fn World.pass_a_turn(edit self, edit rng: random.Rng, other: Gadget) {
  turns = @rounds.filter_map((topic, round) => (topic, try round.turns.last()))
  (topic, turn) = copy rng.choice(turns) else return
  @pass(if rng.below(4) == 0 { other } else { turn.gadget }, Note { topic, number: turn.number })
}

fn World.dismiss(edit self, gadget: Gadget, note: Note) {
  @tell(gadget, about("dismiss", note.topic.name, note.number))
  if @rounds.get(note.topic) is some(round) and round.arrivals.has(note.number) {
    @end_call(note.topic)
  }

  @must_not_ring.add(note)
}

fn World.mute(edit self, gadget: Gadget, topic: Topic, seconds: Int) {
  @tell(gadget, mute_request(topic.name, seconds))
  @muted_until[topic] = @date() + seconds * 1000
  if seconds > 0 { @end_call(topic) }
}

fn World.enroll(edit self, gadget: Gadget, setting: Setting) {
  edit client = @clients[Int(gadget)]
  if client.token is none or client.setting is :open or setting is :discreet {
    client.setting = setting
  }

  @change_token(gadget, enroll("ann", gadget.name, setting.name))
}

fn World.restart(edit self) {
  for gadget in Gadget.all { @disconnect(gadget) }
  restart()
  @must_not_ring.add_all(@posted)

  // A ring from before a restart may overlap a new one.
  @turns.clear()
  for edit client in @clients { client.rings_until.clear() }
  for edit client in @shut_out { client.rings_until.clear() }
}

// ## Playing a day

// Each kind of step is drawn in proportion to its weight.
table Step           | weight: Size {
  post_new           | 10
  report             | 10
  read_recent        | 3
  dismiss            | 2
  post_again         | 2
  set_privacy        | 3
  replace_connection | 2
  revoke             | 1
  enroll             | 2
  disconnect         | 2
  restart            | 1
  read_ahead         | 3
  move_clock         | 2
  mute               | 3
  pass_a_turn        | 8
  pass_recent        | 2
  rest               | 2
}

fn draw_step(edit rng: random.Rng) -> Step {
  tickets = Step.all.flat_map(step => List.filled(step.weight, step))
  tickets[rng.below(tickets.size)]
}

fn World.take_step(edit self, edit rng: random.Rng) {
  (gadget, topic) = (Gadget.all[rng.below(3)], Topic.all[rng.below(3)])
  (setting, light) = (Setting.all[rng.below(3)], Light.all[rng.below(3)])
  viewing: Topic? = if rng.below(3) == 0 { topic } else { none }
  is_connected = @clients[Int(gadget)].light is not none
  recent = copy rng.choice(@posted.keys().last_items(6))
  date = @date()
  @waiting.retain((_, early) => date - early.date < 300_000)
  match draw_step(edit rng) {
    :post_new => @post(Note { topic, number: 1 + @posted.size + rng.below(8) })
    :report => @report(gadget, light, rng.below(200), viewing)
    :read_recent => if is_connected and recent is some(note) { @read(gadget, note) }
    :dismiss => if is_connected and recent is some(note) { @dismiss(gadget, note) }
    :post_again => if recent is some(note) { @post(note) }
    :set_privacy => if is_connected {
      @clients[Int(gadget)].setting = setting
      @tell(gadget, request("set_privacy", [("privacy", setting.name)]))
    }
    :replace_connection => if @abandon(gadget) is some(replaced) {
      @report(gadget, light, rng.below(200), viewing)
      expect last_words(replaced) == ["error replaced"]
    }
    :revoke => {
      revoke("ann", gadget.name)
      @change_token(gadget, none)
    }
    :enroll => {
      @enroll(gadget, setting)
      if rng.below(2) == 0 { @report(gadget, light, rng.below(200), viewing) }
    }
    :disconnect => @disconnect(gadget)
    :restart => @restart()
    :read_ahead => if is_connected {
      @read(gadget, Note { topic, number: 1 + @posted.size + rng.below(12) })
    }
    :move_clock => {
      jump_ms = 60_000 * (1 + rng.below(5))
      scenarios.move_clock(Duration.from_ms(jump_ms))
      @clock_ahead += jump_ms
    }
    :mute => if is_connected { @mute(gadget, topic, [0, 0, 1, 20, 600][rng.below(5)]) }
    :pass_a_turn => @pass_a_turn(edit rng, gadget)
    :pass_recent => if recent is some(note) { @pass(gadget, note) }
    :rest => {}
  }
}

fn World.wait_for_next_step(edit self) {
  for ms in 800..=2800 by 500 {
    wait(Duration.from_ms(@now + ms - now_ms()))
    @listen_and_check()
  }

  @now += step_ms
  wait(Duration.from_ms(@now - now_ms()))
  expect now_ms() == @now
}

test "whatever Ann and the backend do, her devices keep the rules" (seed: u64) {
  set_time_limit(120s)
  with_broker(() => {
    clients = Gadget.all.map(gadget => {
      setting = Setting.all[Int(gadget)]
      Client { token: enroll("ann", gadget.name, setting.name), setting }
    })

    var world = World { clients, now: now_ms() }, rng = random.new(seed)
    for _ in 0..140 {
      while not world.is_settled() {
        world.plan_turns()
        world.wait_for_next_step()
      }

      world.take_step(edit rng)
      world.listen_and_check()
      world.plan_turns()
      world.check_who_rings()
      world.wait_for_next_step()
    }

    for token in world.shut_out.filter_map(client => client.token) {
      expect sign_in_device(token, token) == refusal("bad_token")
    }
  })
}
