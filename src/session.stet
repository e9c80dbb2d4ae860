// One signed-in client's requests. A write gets its reply only once it's on disk.
import cores
import error
import server/rules
import server/saved_state
import ./access { Role }
import ./amendments
import ./arguments { SyntaxError }
import ./calendar { Day }
import ./changes
import ./commands
import ./cursors { Cursors, Sheet }
import ./drafts { Draft }
import ./outlook
import ./protocol { Query, Request, Verb }
import ./queries
import ./rejection { Rejection }
import ./state { database, State }

pub type Session {
  role: Role,
  draft: Draft? = none,
  cursors: Cursors = Cursors(),
  pub readonly has_quit: Bool = false,
}

pub fn Session.new(role: Role) -> Session { Session { role } }

// Returns the reply to a line, without its last line break.
pub fn Session.respond(edit self, line: [u8], today: Day) -> Text {
  // Only a manager can commit, cancel or change the grower's settings.
  claim before Session.run(_, request, _) { old @role is :manager or not request.is_for_managers() }
  claim @role == old @role

  // No argument allows U+FFFD, so a byte that isn't UTF-8 is refused like any other mistake.
  @run_line(line.utf8_lossy(), today) catch e {
    match e {
      SyntaxError(syntax) => "ERR syntax expected {syntax.expected}"
      Rejection(reason) => reason.reply()
      error.Error(failure) => describe_failed_save(failure)
    }
  }
}

fn describe_failed_save(failure: error.Error) -> Text {
  Log.line("can't save a change: {failure}")
  if failure.had_no_effect() { return "ERR not_saved the server couldn't save that" }
  "ERR maybe_saved check the records before you send that again"
}

fn Session.run_line(edit self, line: Str, today: Day) -> Text {
  // A DRAFT or an AMEND that's refused leaves nothing to commit.
  claim if fails and protocol.split(line) is some((:draft | :amend, _)) { @draft is none }

  (verb, words) = protocol.split(line) else fail Rejection.unknown_command
  if not @role.includes(verb.role) { fail Rejection.forbidden }

  // Even a malformed DRAFT or AMEND ends the last draft, which could be mistaken for the new one.
  if verb is :draft | :amend { @end_draft() }
  @run(protocol.parse(verb, words), today)
}

fn Session.run(edit self, request: Request, today: Day) -> Text {
  // A write only succeeds once the store has confirmed it, and no other request saves anything.
  claim if request is :change(_) | :commit(_) {
    fails or saved_state.Database.change returned _
  } else {
    saved_state.Database.change never called
  }

  // The session's draft is for the terms that it last asked for.
  claim if request is :draft(name, terms) | :amend(name, terms) and succeeds {
    @draft is some(held)
      and held.name == name
      and held.shipment.terms == terms
      and (held.original is none) == (request is :draft(_, _))
  } else {
    @draft is none or @draft == old @draft
  }

  // What's committed is this session's draft, and only under its own name.
  claim before Draft.commit(committed, _, _) {
    old @draft == committed and request == :commit(committed.name)
  }

  match request {
    :change(command) => {
      // A repeat goes through the store too, so that its OK waits for the first request's save.
      outcome =
        database.change(rules.no_caller(), (state, _) => commands.run(edit state, command, today))
      outcome.reply()
    }
    :color(week) => "OK color={database.state().color_of(week)}"
    :warmth(week) => "OK {queries.warmth(database.state(), week, today)}"
    :count(filter) => "OK {queries.count(database.state(), filter)}"
    :draft(name, terms) => {
      state = database.state()
      draft = drafts.plan(state, name, terms, today)
      @draft = draft
      "OK {draft.summary(state, today)}"
    }
    :amend(name, terms) => {
      state = database.state()
      draft = amendments.plan(state, name, terms, today)
      @draft = draft
      "OK {draft.summary(state, today)} {changes.totals(draft)}"
    }
    :rollback => {
      if @draft is none { fail Rejection.no_draft }
      @end_draft()
      "OK"
    }
    :commit(name) => {
      draft = @draft else fail Rejection.no_draft
      if draft.name != name { fail Rejection.no_draft }
      database.change(rules.no_caller(), (state, _) => draft.commit(edit state, today))
      @end_draft()
      "OK"
    }
    :open(cursor, query) => {
      // A large plantation's outlook takes most of a second, and other sessions shouldn't wait.
      state = database.state()
      sheet = cores.compute(() => @answer(state, query, today)) else fail Rejection.busy
      reply = "OK total={sheet.rows.size} columns={sheet.columns}"
      @cursors.open(cursor, sheet, query.is_about_draft())
      reply
    }
    :fetch(cursor, count) => {
      page = @cursors.fetch(cursor, count)
      with_rows("OK rows={page.rows.size} left={page.left}", page.rows)
    }
    :close(cursor) => {
      @cursors.close(cursor)
      "OK"
    }
    :help => {
      var usages = Verb.all.filter(verb => @role.includes(verb.role)).map(verb => "{verb.usage}")
      usages.push("A query is {protocol.query_usage}")
      with_rows("OK rows={usages.size}", usages)
    }
    :quit => {
      @has_quit = true
      "OK"
    }
  }
}

fn Session.end_draft(edit self) {
  @draft = none
  @cursors.close_those_about_draft()
}

fn Session.current_draft(self, state: State, today: Day) -> read Draft {
  draft = @draft else fail Rejection.no_draft
  draft.check_is_current(state, today)
  draft
}

fn Session.answer(self, state: State, query: Query, today: Day) -> Sheet {
  match query {
    :bunches(filter) => queries.bunches(state, filter, today)
    :history(filter) => queries.history(state, filter)
    :draft_orders => queries.orders(state, @current_draft(state, today).shipment, today)
    :changes => changes.explain(state, @current_draft(state, today))
    :outlook(weeks) => outlook.of_draft(state, @current_draft(state, today), weeks)
    :orders(name) => queries.orders(state, state.shipment(name), today)
    :shipments(first) => queries.shipments_from(state, first, today)
    :fields => queries.fields(state)
    :settings => queries.settings(state)
    :temperatures(first, last) => queries.temperatures(state, first, last)
  }
}

fn with_rows(take reply: Text, rows: [Text]) -> Text {
  for row in rows { reply.add("\n{row}") }

  reply
}
