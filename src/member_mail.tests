// What holds for every kind of mail.
import server/scenarios { anonymous, checkpoint, start, wait }
import ./account
import ./main { play }
import ./helpers/accounts { refusal }
import ./helpers/calendar { thursday }
import ./helpers/cast { Cast, sofa_for_sale }
import ./helpers/mailbox { letters_to, subjects_to }
import ./helpers/selling { move_truck }
import ./helpers/shopping { purchase_of, request_on }

test "mail waits while its settings are wrong, and each goes once when they're right"
    with scenarios {
  play(() => {
    Cast { ann, bo, sale, sofa, .. } = sofa_for_sale()
    start(["MAIL_FROM=not an address"])
    since = checkpoint()
    for call in [purchase_of(sofa), request_on(sofa)] { bo.send(call) }
    move_truck(ann, sale, thursday)
    wait(2m)
    expect since.outgoing_calls("MAIL").is_empty()
    expect refusal(anonymous(), Server.account.join("di", "di@example.com", "a-password", none))
      == "This site can't send email yet."

    start(["MAIL_FROM=app@example.com"])
    wait(30m)
    expect subjects_to("bo", since).sorted() == ["A change of plans", "It's yours"]
    expect letters_to("bo", since).any(it => it.has("Collect it by Thursday, March 4."))
    expect subjects_to("ann", since).sorted() == ["A buyer has asked out", "You've sold something"]
    expect since.outgoing_calls("MAIL").size == 4
  })
}
