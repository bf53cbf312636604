// Someone who is disabled can't sign in, so mail is all that they know of the draw.
import calls { Seen }
import server/scenarios { checkpoint, set_peer, wait }
import ./hales { enter_four, mails_to, on, wait_until }
import ./main { play }
import ./people { id_of }
import ./places

test "Di is disabled and loses her place, and her last mail says that she's out of the draw"
    with scenarios {
  is_down = each(false, true)
  play(() => {
    historian = enter_four().historian
    di = id_of(historian, "di")
    wait_until(on("03-10T11:00"))
    since = checkpoint()
    if is_down { set_peer("smtp", :down) }
    wait_until(on("03-10T12:00"))
    historian.send(Server.people.set_disabled(di, true))
    wait(1m)
    historian.send(Server.places.take_back(di, Seen.of(some(8))))
    wait_until(on("03-10T14:00"))
    set_peer("smtp", :ok)

    wait(1h)
    mails = mails_to("di", since)
    expect mails.last() is some(last) and last.contains("you aren't in the draw")
    expect mails_to("di", since, "taken back").size == 1
    expect mails.count(mail => mail.contains("you're still in it")) == if is_down { 0 } else { 1 }
  })
}
