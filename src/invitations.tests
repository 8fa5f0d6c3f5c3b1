// An invitation lasts only as long as its sender is a manager who can sign in.
import test_tabs { css }
import server/scenarios { TestClient, anonymous, checkpoint, kill, start, wait }
import ./account { mailed_code, signed_in }
import ./main { play }
import ./people { Job, in_new_district, invited }
import ./reset

// Returns the code in their link.
pub fn send_invitation(sender: TestClient, name: Str, job: Job) -> Text {
  since = checkpoint()
  sender.send(Server.people.invite(name, "{name}@example.com", job))
  mailed_code(name, since)
}

pub fn accepts(code: Str) -> Bool {
  anonymous().post_call(Server.reset.set_password(code, "a-password")).status() < 300
}

pub fn names_listed(manager: TestClient) -> List<Text> {
  manager.send(Server.people.list()).map(it => Text(it.name))
}

test "disabling or demoting a manager withdraws the invitations that are still theirs"
    with scenarios, test_tabs {
  play(() => {
    (first, north, ann) =
      (signed_in("manager"), in_new_district("North"), invited("ann", :manager).0)
    (bo, cy) = (send_invitation(ann, "bo", :manager), send_invitation(ann, "cy", north))
    expect accepts(send_invitation(ann, "di", north))
    _ = send_invitation(ann, "ed", north)
    ed = send_invitation(first, "ed", north)
    kill()
    start([])

    (office, is_disabled) = (first.open_tab("/people"), each(true, false))
    office.click("Change ann@example.com")
    office.click(if is_disabled { "Disable account" } else { "Make engineer for North" })
    expect not accepts(bo) and not accepts(cy)
    expect office.texts(css("dialog li")) == ["bo (bo@example.com)", "cy (cy@example.com)"]
    office.click("OK")

    office.click("Change ann@example.com")
    office.click(if is_disabled { "Enable account" } else { "Make fleet manager" })
    expect not office.is_visible("OK")
    expect names_listed(first) == ["Fleet manager", "ann", "di", "ed"]
    expect not accepts(bo) and not accepts(cy)

    wait(11m)  // A second link isn't sent any sooner.
    since = checkpoint()
    for name in ["bo", "cy"] {
      anonymous().send(Server.reset.send_link("{name}@example.com"))
    }

    wait(1m)
    expect since.outgoing_calls("MAIL").is_empty()

    expect signed_in("di").send(Server.account.me()).district?.name == "North"
    expect accepts(ed) and accepts(send_invitation(first, "bo", :manager))
    expect signed_in("bo").send(Server.account.me()).is_manager
  })
}
