// What the server saves. Rows are held in memory, and each change is synced to a log on disk before
// the reply is sent. rules.stet says how they may change, and access.stet who may see them.
part rules
part rules/children
part rules/history
part rules/membership
part rules/proofs
part rules/questions
part rules/stakes
part saved_book

import time { Date }
import tzdata
import server/members
import server/private_rows { Private }
import server/saved_state
import server/store
import ../share/exceptions { Answer, NoteText }
import ../share/rulings { Limits }
import ../share/seats { BySeat, Seat }
import ../share/topics { Topic }

// A form shows the message that follows each `where`.
pub type Name = Text
  where not it.is_blank() and it.char_count() <= 60, "Enter a name of up to 60 characters."

pub data Person { name: Name, email: Text }

// `parents` and `nannies` have account ids. `zone` names a time zone, such as Europe/London.
pub data Family { name: Name, zone: Text, parents: BySeat<Text>, nannies: List<Text> = [] }
  // It has at least one parent, and nobody is both.
  where @parents.first != @parents.second

// The rules and the code both call these three, so only their claims would notice a mistake in one.
pub fn Family.seat_of(self, user_id: Str) -> Seat? {
  claim if result is some(seat) { @parents.at(seat) == user_id }
  claim (result is none) == (@parents.first != user_id and @parents.second != user_id)

  if @parents.first == user_id { return :first }
  if @parents.second == user_id { return :second }
  none
}

pub fn Family.has_parent(self, user_id: Str) -> Bool {
  claim result == (@parents.first == user_id or @parents.second == user_id)

  @seat_of(user_id) is not none
}

pub fn Family.has_member(self, user_id: Str) -> Bool {
  claim result == (@parents.first == user_id or @parents.second == user_id or @nannies.has(user_id))

  @has_parent(user_id) or @nannies.has(user_id)
}

pub fn Family.members(self) -> List<Text> {
  Seat.all.filter_map(seat => @parents.at(seat)) + @nannies
}

// The date where the family lives.
pub fn Family.today(self, now: Moment) -> Date {
  claim tzdata.load(@zone) is some(zone) and result == zone.to_local(now).date

  zone = tzdata.load(@zone) else panic("a time zone is checked before it's saved")
  zone.to_local(now).date
}

pub data FamilyIndexes { member: store.Index<Text> }

pub FamilyIndexes is store.Indexes<Text, Family> {
  fn add_keys(edit self, _id: Text, family: Family) {
    for id in family.members() { @member.add(id) }
  }
}

pub type Role = parent | nanny

pub data Invitation { role: Role, sender_id: Text }

pub data InvitationIndexes { address: store.Index<Text> }

pub InvitationIndexes is store.Indexes<(Text, Text), Invitation> {
  fn add_keys(edit self, key: (Text, Text), _invitation: Invitation) { @address.add(key.1) }
}

// How many invitations someone sent on the last day that they sent any.
pub data MailCount { day: Date, count: Int }

pub data Child { name: Name, born: Date }

// The details that one parent wants a child to have. Each has a new `id`, so that one which was
// replaced and then made again isn't taken for the one that was read.
pub data Proposal { id: Text, by_id: Text, child: Child }

pub type Wording = Text
  where not it.is_blank() and it.char_count() <= 140, "Write a question of up to 140 characters."

pub data Question {
  wording: Wording,
  topic: Topic,
  answers: BySeat<Answer> = BySeat {},
  is_put_away: Bool = false,
  reminders: BySeat<List<Text>> = BySeat {},
  cleared_notes: BySeat<NoteText> = BySeat {},
}

// All that one parent has on a question, which saves each of these fields by seat. A field that's
// added here goes when its parent answers or leaves, and the proofs then ask that nobody else is
// sent it. Say in rules/stakes.stet how else it may change.
pub data Stake {
  answer: Answer? = none,

  // The ids of the children for whom they had an exception, until their answer was cleared.
  reminders: List<Text>? = none,

  // The general note of an answer that a rewording cleared, until they answer again.
  cleared_note: NoteText? = none,
}

// The rules and the proofs read a stake through this, and the code that they check doesn't.
pub fn Question.stake(self, seat: Seat) -> Stake {
  // A new field won't compile until it's listed here. If it's kept by seat, it belongs in Stake.
  Question { wording: _, topic: _, is_put_away: _, answers, reminders, cleared_notes } = self
  Stake {
    answer: answers.at(seat),
    reminders: reminders.at(seat),
    cleared_note: cleared_notes.at(seat),
  }
}

pub fn Question.set_stake(edit self, seat: Seat, take stake: Stake) {
  // A proof in privacy.stet swaps in a secret by this, and would say nothing if it missed a field.
  claim @stake(seat) == old stake

  Stake { answer, reminders, cleared_note } = take stake
  @answers.set(seat, answer)
  @reminders.set(seat, reminders)
  @cleared_notes.set(seat, cleared_note)
}

// The general ages that apply, or none if the nanny has to ask first.
pub fn Question.rule(self) -> Limits? {
  claim (result is none) == (@is_put_away or @answers.first is none or @answers.second is none)
  claim if not @is_put_away {
    result == rulings.combine(@answers.first?.limits, @answers.second?.limits)
  }

  if @is_put_away { return none }
  rulings.combine(@answers.first?.limits, @answers.second?.limits)
}

// The ages that apply to one child, or none if the nanny has to ask first.
pub fn Question.rule_for(self, child_id: Str) -> Limits? {
  claim (result is none) == (@is_put_away or @answers.first is none or @answers.second is none)
  claim if not @is_put_away and @answers.first is some(first) and @answers.second is some(second) {
    result == rulings.combine(first.limits_for(child_id), second.limits_for(child_id))
  }

  if @is_put_away { return none }
  rulings.combine(@answers.first?.limits_for(child_id), @answers.second?.limits_for(child_id))
}

pub fn Question.reminders_for(self, seat: Seat) -> List<Text> { @reminders.at(seat) else [] }

// Giving an answer ends the rest of the stake. Clearing one leaves a reminder for each of its
// exceptions.
pub fn Question.set_answer(edit self, seat: Seat, take answer: Answer?) {
  if answer is not none {
    @set_stake(seat, Stake { answer })
  } else if @answers.at(seat) is some(cleared) {
    @reminders.set(seat, cleared.child_ids())
    @answers.set(seat, none)
  }
}

pub fn Question.reword(edit self, take wording: Wording) {
  @wording = wording
  @clear_keeping_note(:first)
  @clear_keeping_note(:second)
}

fn Question.clear_keeping_note(edit self, seat: Seat) {
  if @answers.at(seat)?.note is some(note) and not note.is_blank() {
    @cleared_notes.set(seat, note)
  }

  @set_answer(seat, none)
}

pub fn Question.mentions(self, child_id: Str) -> Bool {
  Seat.all.any(seat => {
    @answers.at(seat)?.has_exception_for(child_id) == true or @reminders_for(seat).has(child_id)
  })
}

pub fn Question.without_child(self, child_id: Str) -> Question {
  claim result.lost_only_child(self, child_id) and not result.mentions(child_id)

  answers = BySeat {
    first: @answers.first.map(it => it.without_exception(child_id)),
    second: @answers.second.map(it => it.without_exception(child_id)),
  }

  reminders = BySeat {
    first: @reminders.first.map(ids => ids.filter(id => id != child_id)),
    second: @reminders.second.map(ids => ids.filter(id => id != child_id)),
  }

  Question { ..self, answers, reminders }
}

// The rule about removing a child shares `mentions` with the code, so this says what it has to
// find.
pub proof fn mentions_finds_everything(question: Question, seat: Seat, child_id: Text) {
  claim if question.answers.at(seat) is some(answer)
      and answer.exceptions.any(it => it.child_id == child_id) {
    question.mentions(child_id)
  }

  claim if question.reminders.at(seat) is some(ids) and ids.has(child_id) {
    question.mentions(child_id)
  }
}

pub data Event { at: Moment, by_id: Text, deed: Text }

// A date as the history gives it.
pub fn written(day: Date) -> Text { "{day.day} {time.month_names[day.month - 1]} {day.year}" }

pub type State {
  pub people: store.Table<Text, Person> = store.Table(),          // by account id
  pub mail_counts: store.Table<Text, MailCount> = store.Table(),  // by account id
  pub families: store.Table<Text, Family, store.InMemory, FamilyIndexes> = store.Table(),

  // By family and email address.
  pub invitations: store.Table<(Text, Text), Invitation, store.InMemory, InvitationIndexes> =
    store.Table(),

  // These are by family and id, and each row's owner is its family.
  pub children: store.Table<(Text, Text), Private<Child>> = store.Table(),
  pub questions: store.Table<(Text, Text), Private<Question>> = store.Table(),
  pub history: store.Table<(Text, Text), Private<Event>> = store.Table(),

  // By family and child, who may not be in `children` yet. Each row's owner is its family.
  pub proposals: store.Table<(Text, Text), Private<Proposal>> = store.Table(),
}

pub State is store.Tables

pub fn State.put_question(edit self, family_id: Str, id: Str, take question: Question) {
  @questions.put((family_id, id), Private(family_id, question))
}

pub const database = saved_state.Database<State>.new()

// Users sign in with an email address that they've shown is theirs. Their session is in a cookie.
pub const store_options: saved_state.Options = saved_state.Options {
  members: members.Options { token_transport: :cookie, names: :confirmed_emails },
}
