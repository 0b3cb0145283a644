// Serves one device, for as long as it stays connected.
import json
import net
import tasks
import server/listener
import ./devices { Caller, Devices }
import ./live { Link, max_silence }
import ./mutes { Mutes }
import ./names { MessageId }
import ./output { Output }
import ./presence { Presence }
import ./privacy { Screen }
import ./protocol { DeviceRequest, Mute, MuteList, Reply, Report, SetPrivacy, Welcome }
import ./refusal { Refusal }
import ./room
import ./state { State, database }
import ./tray { Notice, PackedTray, Tray }

unique type Session {
  caller: Caller,
  link: Link,
  output: Output,
  last_heard: MonotonicTime,
  screen: Screen? = none,  // The device is sent no notices until it has reported this.
  tray: PackedTray = Tray().pack(),
  was_cut_short: Bool = false,  // Some of the last batch didn't fit in the socket.
}

pub fn serve(edit connection: listener.Connection, caller: Caller) {
  _seat = room.admit_device(caller.person, caller.device)
  connection.idle_timeout = max_silence
  connection.write_timeout = 1s  // Only the goodbye waits to be written.
  link = live.connect(caller.person, caller.device)
  output = Output(connection.socket)
  var session = Session { caller, link, output, last_heard: Clock.monotonic() }
  session.run(edit connection) catch e {
    // A goodbye could land in the middle of a line, and would hold a slot until it was read.
    if session.output.is_far_behind() { fail listener.EndReason.aborted }
    fail e
  }
}

fn Session.run(edit self, edit connection: listener.Connection) {
  // These wait for the device to read, and nothing would be heard from it meanwhile.
  claim never uses listener.Connection.send
  claim never uses listener.Connection.send_while_reading

  privacy = database.state().devices.privacy_of(@caller)
  welcome = Welcome { person: @caller.person, device: @caller.device, privacy }
  @output.send(protocol.line(Reply.welcome(welcome)))
  loop {
    @output.write_what_fits()

    // Requests go first, because one that has arrived may say that the screen is now locked.
    while @output.has_room() and arrived_line(edit connection) is some(line) {
      request = json.decode_strict<DeviceRequest>(line)
      reply = protocol.reply_or_refusal(() => @respond(request))
      @output.send(protocol.line(reply))
      @last_heard = Clock.monotonic()

      // Another device may ring in a second, so this can't wait for a save or for room.
      if request is :pass(id) { @hush(id) }
    }

    if Clock.monotonic() >= @cutoff() { fail Refusal.silent }
    next_batch = @send_notices()
    if not (next_batch.has_more and tasks.yield_now()) {
      @wait_for_news(edit connection, next_batch)
    }
  }
}

fn Session.hush(edit self, id: MessageId) {
  var told = @tray.unpack()
  if not told.stop_ring(id) { return }
  @tray = told.pack()
  @output.send(protocol.line(Notice.hush(id)))
}

// When the device will have gone too long without speaking, or without reading.
fn Session.cutoff(self) -> MonotonicTime {
  min(@last_heard, @output.blocked_since else @last_heard) + max_silence
}

// Returns the next line if all of it has arrived, and doesn't wait if it hasn't.
fn arrived_line(edit connection: listener.Connection) -> List<u8>? {
  connection.mark_idle()
  loop {
    // The line may end in CR LF. If it's too long even so, read_line fails.
    if connection.buffered().has('\n') or connection.buffered_size() > protocol.max_line_size + 1 {
      return connection.read_line(protocol.max_line_size)
    }

    if Net.peek(connection.socket) is :quiet { return none }
    connection.fill_buffer()
  }
}

fn Session.respond(edit self, request: DeviceRequest) -> Reply {
  // The session keeps the screen of the latest report that it accepted.
  claim @screen
    == if succeeds and request is :report(report) { some(report.screen) } else { old @screen }
  claim identical(@caller, old @caller)

  // A connection that has been replaced gets no further, whatever it asks.
  claim if succeeds or fails :not_posted or fails :too_many_mutes { Link.check_in returned _ }
  claim before Link.report(_, _) { Link.check_in returned _ }
  claim before Link.pass(_, _, _) { Link.check_in returned _ }

  // A request is passed on as it was made, and only once the device's token has been checked again.
  claim before Link.report(_, latest) {
    Devices.check_enrolled(_, old @caller) returned _
      and request is :report(report)
      and latest.token_hash == (old @caller).token_hash
      and latest.screen == report.screen
      and latest.on_display == report.viewing
  }

  claim before Link.dismiss(_, id) {
    Devices.check_enrolled(_, old @caller) returned _ and request == :dismiss(id)
  }

  claim before Link.pass(_, token_hash, id) {
    Devices.check_enrolled(_, old @caller) returned _
      and token_hash == (old @caller).token_hash
      and request == :pass(id)
  }

  // A pass saves nothing, so it reads no message, and it neither dismisses nor ends a call.
  claim if request is :pass(_) {
    state.save never called and Link.dismiss never called and Link.end_call never called
  }

  claim before State.mark_read(_, reader, id, _, _) {
    identical(reader, old @caller) and request == :read(id)
  }

  claim before Devices.set_privacy(_, setter, setting) {
    identical(setter, old @caller) and request == :set_privacy(SetPrivacy { privacy: setting })
  }

  claim before State.mute(_, muter, conversation, seconds, _, _) {
    identical(muter, old @caller)
      and request is :mute(mute)
      and mute.conversation == conversation
      and mute.seconds == seconds
  }

  claim before Mutes.list(_, person, _) {
    Devices.check_enrolled(_, old @caller) returned _ and person == (old @caller).person
  }

  // None is confirmed unless it has been carried out.
  claim if succeeds {
    match request {
      :report(_) => Link.report returned _
      :read(_) => State.mark_read returned _
      :dismiss(_) => Link.dismiss returned _
      :pass(_) => Link.pass returned _
      :set_privacy(_) => Devices.set_privacy returned _
      :mute(mute) => State.mute returned _ and (mute.seconds == 0 or Link.end_call returned _)
      :list_mutes => Mutes.list returned _
    }
  }

  database.state().devices.check_enrolled(@caller)
  @link.check_in()
  match request {
    :report(Report { screen, idle_seconds, viewing }) => {
      last_active = Clock.monotonic() - Duration.from_seconds(idle_seconds)
      token_hash = @caller.token_hash
      @link.report(Presence { token_hash, screen, last_active, on_display: viewing })
      @screen = screen
    }
    :read(id) => {
      has_memory = room.has_memory_for_data()
      state.save((saved, tx) => saved.mark_read(@caller, id, tx.now, has_memory))
      live.refresh_person(@caller.person)
    }
    :dismiss(id) => @link.dismiss(id)
    :pass(id) => @link.pass(@caller.token_hash, id)
    :set_privacy(SetPrivacy { privacy }) => {
      state.save((saved, _) => saved.devices.set_privacy(@caller, privacy))
      live.refresh_person(@caller.person)  // The device may have reconnected during the save.
    }
    :mute(Mute { conversation, seconds }) => {
      has_memory = room.has_memory_for_data()
      state.save((saved, tx) => {
        if seconds == 0 { tx.allow_when_full() }
        saved.mute(@caller, conversation, seconds, tx.now, has_memory)
      })

      if seconds > 0 { @link.end_call(conversation) }
    }
    :list_mutes => {
      return :mutes(MuteList { mutes: database.state().mutes.list(@caller.person, Clock.now()) })
    }
  }

  :ok
}

// When a device's next batch is due: at once if this one `has_more`, and otherwise at `next_change`
// or a new version.
data NextBatch { has_more: Bool = false, next_change: MonotonicTime?, version: Int }

// Sends one batch. This never waits, so only one device at a time needs the memory for a batch.
fn Session.send_notices(edit self) -> NextBatch {
  // Copies are made from the caller's own inbox, for its latest screen, and for a setting that has
  // just been looked up, which also checks its token.
  claim before Tray.update_copies(_, _, person, setting, screen, _) {
    person == (old @caller).person
      and (old @screen) == screen
      and last Devices.privacy_of(_, asker) returned saved
      and identical(asker, old @caller)
      and saved == setting
  }

  // Rings are made from the turns that it has just looked up for its own token.
  claim before Tray.update_rings(_, rings, at) {
    last Link.begin_due_turns(_, token_hash, _, looked_at, _) returned seen
      and token_hash == (old @caller).token_hash
      and identical(seen.rings, rings)
      and looked_at == at
  }

  // Those turns also decide which copies go first.
  claim before Tray.update_copies(_, _, _, _, _, rings) {
    last Link.begin_due_turns(_, _, _, _, _) returned seen and identical(seen.rings, rings)
  }

  // Nothing waits between here and the send, so the notices are true as they leave.
  now = Clock.monotonic()
  privacy = database.state().devices.privacy_of(@caller)
  outlook = @link.begin_due_turns(@caller.token_hash, database.state(), now, Clock.now())
  next_batch = NextBatch { next_change: outlook.next_change, version: outlook.version }
  screen = @screen else return next_batch
  if @output.is_blocked() { return next_batch }

  // A slow link may never have room for the end of a batch, so there the rings go first too.
  var told = @tray.unpack()
  overdue: List<Notice> = if @was_cut_short { told.update_rings(outlook.rings, now) } else { [] }
  copies =
    told.update_copies(database.state().inboxes, @caller.person, privacy, screen, outlook.rings)
  batch = overdue + copies.notices + told.update_rings(outlook.rings, now)
  @send_what_fits(batch, told)
  NextBatch { ..next_batch, has_more: copies.has_more }
}

fn Session.wait_for_news(edit self, edit connection: listener.Connection, next_batch: NextBatch) {
  connection.mark_idle()
  deadline = min(@cutoff(), next_batch.next_change else MonotonicTime.distant_future())
  (key, timeout) = (@link.wake_key(), deadline - Clock.monotonic())
  if @output.is_blocked() {
    @output.wait_for_socket_or(() => {
      _ = key.wait_until(timeout, () => @link.has_news_since(next_batch.version))
    })
  } else {
    _ = connection.wait_for_more_input_or(
      key,
      timeout,
      () => @link.has_news_since(next_batch.version),
    )
  }
}

// A notice that can't be begun at once isn't kept, since it may be false by the time there's room.
// `told` is the tray as it will be if they all fit.
fn Session.send_what_fits(edit self, batch: [Notice], take told: Tray) {
  // Nothing overtakes a notice that didn't fit, or a ring could come before its copy.
  claim before Output.offer(_, _) { not Output.offer returned false }

  var sent = 0
  while sent < batch.size and @output.offer(protocol.line(batch[sent])) { sent += 1 }

  @was_cut_short = sent < batch.size
  if @was_cut_short {
    before = @tray.unpack()
    for notice in batch[sent..] { told.take_back(notice, before) }
  }

  if not batch.is_empty() { @tray = told.pack() }
}
