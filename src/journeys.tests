// A plain model of where the letters go, written from the ticket. A server that refused everything
// would keep every rule, so this also says what has to be allowed, shown and mailed.
import calls { Edit, Seen }
import server/scenarios { checkpoint, kill, start, wait }
import ./account { signed_in }
import ./custody
import ./desk { Stage }
import ./hales { draw_four, is_taken, letters_for, registered }
import ./handover { Note }
import ./inbox { inbox_of, wait_for_mail }
import ./items
import ./main { play }
import ./people { id_of, person_of }
import ./time_limit

// People are numbered in the order that they keep the letters.
const names = ["di", "ann", "bo", "cy", "historian"]
const historian = 4

type Member = Int where 0 <= it <= historian

type Act = accept | decline | write_note | mark | take_back | confirm

type Weeks = Int where 0 <= it <= 5

// An act with no Member is done by whoever it's meant for.
type Step =
  | act(Act)
  | act_as(Act, Member)
  | week
  | set_deadline(from_now: Weeks)
  | disable_keeper
  | enable_keeper
  | restart

type Steps = List<Step> where it.size <= 20

data Model {
  keeper: Int = 0,
  holder: Int = historian,
  is_accepted: Bool = false,
  is_disabled: Bool = false,  // the keeper's account
  weeks: Int = 0,
  weeks_to_her_date: Int = 0,
  lapses: List<Bool> = [],
  is_sent: Bool = false,
  was_sent: Bool = false,
  address: Note = "",
  mail: List<(Int, Text)> = [],  // who is due which subject for this step
}

fn Model.has_recipient(self) -> Bool {
  @holder != @keeper and (@is_accepted or @keeper == historian)
}

fn Model.is_waiting(self) -> Bool { @keeper != historian and not @is_accepted }

fn Model.weeks_left(self) -> Int { max(3 - @weeks, @weeks_to_her_date) }

fn Model.allows(self, act: Act, member: Int) -> Bool {
  match act {
    :accept => member == @keeper and member != historian
    :decline => member == @keeper and member != historian and not @is_sent
    :write_note | :confirm => member == @keeper and @has_recipient()
    :mark | :take_back => member == @holder and @has_recipient()
  }
}

fn Model.apply(edit self, act: Act) {
  match act {
    :accept => {
      if not @is_accepted { @mail.push((@holder, "An original to send")) }
      @is_accepted = true
    }
    :decline => @pass_on(false)
    :write_note => @address = "Address {@keeper}"
    :mark => {
      if not @was_sent { @mail.push((@keeper, "An original is on its way")) }
      (@is_sent, @was_sent) = (true, true)
    }
    :take_back => @is_sent = false
    :confirm => (@holder, @is_sent, @was_sent, @address) = (@keeper, false, false, "")
  }
}

fn Model.pass_on(edit self, has_lapsed: Bool) {
  if has_lapsed { @mail.push((@keeper, "Your time to answer has run out")) }
  self = Model { keeper: @keeper + 1, holder: @holder, lapses: @lapses + [has_lapsed], mail: @mail }
  subject = if @keeper == historian {
    "An item has come back to you"
  } else {
    "An item has passed to you"
  }

  @mail.push((@keeper, subject))
  if @has_recipient() { @mail.push((@holder, "An original to send")) }
}

fn Model.try_act(edit self, act: Act, member: Int) {
  if @is_disabled and member == @keeper { return }
  to_send = signed_in(names[if @is_disabled and @holder == @keeper { historian } else { @holder }])
    .send(Server.handover.mine()).to_send
  (client, parcel) = (signed_in(names[member]), Seen.of(to_send.first() else letters_for(3)))
  is_done = match act {
    :accept => is_taken(() => client.send(Server.custody.accept(1)))
    :decline => is_taken(() => client.send(Server.custody.decline(1)))
    :write_note => is_taken(
      () => client.send(Server.handover.write_note(1, Edit<Note>.of(@address, "Address {@keeper}")))
    )
    :mark => is_taken(() => client.send(Server.handover.mark_sent(parcel, "Parcel")))
    :take_back => is_taken(() => client.send(Server.handover.take_back_mark(parcel)))
    :confirm => is_taken(() => client.send(Server.handover.confirm_arrival(1)))
  }

  expect is_done == @allows(act, member)
  if is_done { @apply(act) }
}

fn Model.take_step(edit self, step: Step) {
  match step {
    :act(act) => @try_act(act, if act is :mark | :take_back { @holder } else { @keeper })
    :act_as(act, member) => @try_act(act, member)
    :week => {
      wait(168h + 1m, jumps: 4)
      @weeks_to_her_date -= 1
      if @is_disabled or not @is_waiting() { return }
      @weeks += 1
      if @weeks_left() == 1 { @mail.push((@keeper, "A reminder to answer")) }
      if @weeks_left() == 0 { @pass_on(true) }
    }
    :set_deadline(from_now) => {
      if @keeper == historian { return }
      (staff, keeper) = (signed_in("historian"), person_of(names[@keeper]))

      // This is just short of whole weeks, so one week is under seven days however long the call
      // takes to arrive.
      deadline = Clock.now() + 168h * from_now - 1ms
      is_set = is_taken(() => staff.send(Server.time_limit.set_deadline(keeper, deadline)))
      has_notice = from_now > 1 or from_now >= @weeks_left()
      expect is_set
        == (@is_waiting()
          and not @is_disabled
          and from_now > 0
          and @weeks + from_now >= 3
          and has_notice)
      if not is_set { return }
      @weeks_to_her_date = from_now
      @mail.push((@keeper, "A new deadline to answer"))
    }
    :disable_keeper | :enable_keeper => {
      if @keeper == historian { return }
      (staff, is_disabled) = (signed_in("historian"), step is :disable_keeper)
      staff.send(Server.people.set_disabled(id_of(staff, names[@keeper]), is_disabled))
      if @is_disabled and not is_disabled and @is_waiting() {
        @weeks = 0
        @mail.push((@keeper, "A new deadline to answer"))
      }

      @is_disabled = is_disabled
    }
    :restart => {
      kill()
      start([])
    }
  }
}

fn Model.stage(self) -> Stage {
  if @is_waiting() { return :awaiting_answer }
  if @is_sent { return :on_the_way }
  if @has_recipient() { return :to_be_sent }
  if @keeper == historian { :remaining } else { :received }
}

fn Model.expect_shown(self) {
  entry = registered(1)
  expect (entry.keeper?.lower_ascii() else "historian") == names[@keeper]
  expect entry.is_in_place == (@holder == @keeper)
  expect entry.former_keepers.map(it => it.has_lapsed) == @lapses
  row = signed_in("historian").send(Server.desk.list())[0]
  expect row.stage == @stage() and row.holder.lower_ascii().ends_with(names[@holder])
  expect (row.deadline is not none) == (@is_waiting() and not @is_disabled)
  if row.deadline is some(deadline) {
    expect (deadline - Clock.now()).ms().ceil_div(168h.ms()) == @weeks_left()
    expect signed_in(names[@keeper]).send(Server.items.one(1)).keeper?.deadline == deadline
  }

  for member, name in names {
    if @is_disabled and member == @keeper { continue }
    parcels = signed_in(name).send(Server.handover.mine())
    expect parcels.to_send.size == if @allows(:mark, member) { 1 } else { 0 }
    expect parcels.awaited.size == if @allows(:confirm, member) { 1 } else { 0 }
    for parcel in parcels.to_send + parcels.awaited {
      expect parcel.is_sent == @is_sent and parcel.recipients_note == @address
      expect parcel.senders_note == if @is_sent { "Parcel" } else { "" }
    }
  }
}

fn expect_as_modeled(steps: [Step]) {
  play(() => {
    _ = draw_four()
    wait_for_mail()
    var model = Model {}
    for step in steps {
      since = checkpoint()
      model.mail.clear()
      model.take_step(step)
      wait_for_mail()
      model.expect_shown()
      for member, name in names {
        due = model.mail.filter(
          ((to, _)) => to == member and not (model.is_disabled and to == model.keeper)
        )
        expect inbox_of(name, since).map(mail => mail.header("subject")).sorted()
          == due.map(((_, subject)) => subject).sorted()
      }
    }
  })
}

test "deadlines, handovers and their mail agree with a plain model" (steps: Steps) with scenarios {
  set_time_limit(5m)
  expect_as_modeled(steps)
}

test "the letters go to Di, on to Bo, and back to the historian with a note each way"
    with scenarios {
  set_time_limit(2m)
  delivery: List<Step> =
    [Act.write_note, :mark, :take_back, :mark, :decline, :confirm].map(act => Step.act(act))
  silence: List<Step> = [:week, :week, :restart, :week]
  (accept, give_up) = ([Step.act(:accept)].list(), [Step.act(:decline)].list())
  expect_as_modeled(
    accept
      + delivery
      + give_up
      + [:week, :week, :disable_keeper, :week, :enable_keeper]
      + silence
      + accept
      + delivery
      + give_up
      + silence
      + delivery
  )
}

test "Di's date is put back and brought forward, and Ann's is outlasted by her fresh 21 days"
    with scenarios {
  set_time_limit(2m)
  for_di: List<Step> = [
    :set_deadline(2), :set_deadline(5), :week, :week, :restart, :set_deadline(2), :set_deadline(1),
    :week, :set_deadline(1), :week,
  ]
  for_ann: List<Step> = [:set_deadline(5), :disable_keeper, :week, :enable_keeper, :week]
  afresh: List<Step> = [:disable_keeper, :week, :set_deadline(4), :enable_keeper]
  expect_as_modeled(for_di + for_ann + afresh + [:week, :week, :week])
}
