// An invitation lasts only as long as its sender is a manager who can sign in.
import random
import tasks
import test_tabs { css }
import server/scenarios { TestClient, anonymous, checkpoint, kill, start, wait }
import ../share/samples { march }
import ./account
import ./helpers/accounts { accepts, in_new_district, invited, send_invitation, signed_in }
import ./helpers/region { set_up_shared_outing, skip_to }
import ./helpers/screens { rows_of }
import ./main { play }
import ./people
import ./reset

fn names_listed(manager: TestClient) -> List<Text> {
  manager.send(Server.people.list()).map(it => Text(it.name))
}

test "disabling or demoting a manager withdraws the invitations that are still theirs"
    with scenarios, test_tabs {
  play(() => {
    (first, north, ann) =
      (signed_in("manager"), in_new_district("North"), invited("ann", :manager).0)
    (bo, cy) = (send_invitation(ann, "bo", :manager), send_invitation(ann, "cy", north))
    expect accepts(send_invitation(ann, "di", north))
    _ = send_invitation(ann, "ed", north)
    ed = send_invitation(first, "ed", north)
    kill()
    start([])

    (office, is_disabled) = (first.open_tab("/people"), each(true, false))
    office.click("Change ann@example.com")
    office.click(if is_disabled { "Disable account" } else { "Make engineer for North" })
    expect not accepts(bo) and not accepts(cy)
    expect office.texts(css("dialog li")) == ["bo (bo@example.com)", "cy (cy@example.com)"]
    office.click("OK")

    office.click("Change ann@example.com")
    office.click(if is_disabled { "Enable account" } else { "Make fleet manager" })
    expect not office.is_visible("OK")
    expect names_listed(first) == ["Fleet manager", "ann", "di", "ed"]
    expect not accepts(bo) and not accepts(cy)

    wait(11m)  // A second link isn't sent any sooner.
    since = checkpoint()
    for name in ["bo", "cy"] {
      anonymous().send(Server.reset.send_link("{name}@example.com"))
    }

    wait(1m)
    expect since.outgoing_calls("MAIL").is_empty()

    expect signed_in("di").send(Server.account.me()).district?.name == "North"
    expect accepts(ed) and accepts(send_invitation(first, "bo", :manager))
    expect signed_in("bo").send(Server.account.me()).is_manager
  })
}

test "the manager is told whose they were even if the reply is lost, or the sender's row goes"
    with scenarios, test_tabs {
  play(() => {
    (north, ann) = (in_new_district("North"), invited("ann", :manager).0)
    _ = send_invitation(ann, "cy", north)
    office = signed_in("manager").open_tab("/people")
    office.type(css("input[type=search]"), "Fleet manager")
    wait(1s)
    office.set_network(each(:ok, :lost_reply(1)))
    office.click("Change ann@example.com")
    office.click("Make engineer for North")
    wait(20s)
    expect office.texts(css("dialog li")) == ["cy (cy@example.com)"]
    office.click("OK")
    expect not office.is_visible("ann@example.com")
  })
}

test "an invitation that's sent just as its sender is disabled or demoted doesn't stay"
    with scenarios {
  play(() => {
    (first, north) = (signed_in("manager"), in_new_district("North"))
    (ann, ann_id) = invited("ann", :manager)
    removal = each(Server.people.set_disabled(ann_id, true), Server.people.set_job(ann_id, north))
    simulate(only: [], () => {
      (inviting, removing) = tasks.all(
        () => ann.post_call(Server.people.invite("bo", "bo@example.com", :manager)),
        () => first.post_call(removal),
      )
      expect inviting.status() < 500 and removing.status() == 200
      expect removing.contains("bo@example.com") == (inviting.status() == 200)
    })

    expect names_listed(first) == ["Fleet manager", "ann"]
  })
}

test "an invitation that's accepted just as its sender is disabled is kept or withdrawn, not both"
    with scenarios {
  play(() => {
    (first, (ann, ann_id)) = (signed_in("manager"), invited("ann", :manager))
    code = send_invitation(ann, "bo", :manager)
    simulate(only: [], () => {
      (is_in, withdrawn) =
        tasks.all(() => accepts(code), () => first.send(Server.people.set_disabled(ann_id, true)))
      expect withdrawn.is_empty() == is_in and names_listed(first).has("bo") == is_in
    })
  })
}

// ## Invitations that aren't accepted

test "someone who hasn't accepted gets no news, and their invitation can be withdrawn and sent afresh"
    with scenarios, test_tabs {
  play(() => {
    region = set_up_shared_outing()
    code = send_invitation(region.manager, "ned", :engineer(region.north))
    since = checkpoint()
    region.book(region.manager, region.north, [14, 15, 16])
    wait(10s)
    expect since.outgoing_calls("MAIL nina@example.com").size == 1
    expect since.outgoing_calls("MAIL").size == 1

    office = region.manager.open_tab("/people")
    office.click("Change ned@example.com")
    office.click("Withdraw invitation")
    expect not office.is_visible("ned@example.com") and office.count(css("dialog")) == 0
    expect not accepts(code)
    expect accepts(send_invitation(region.manager, "ned", :engineer(region.north)))
  })
}

test "an invitation that has expired is still listed, and can be sent again"
    with scenarios, test_tabs {
  play(() => {
    north = in_new_district("North")
    code = send_invitation(signed_in("manager"), "ned", north)
    skip_to(march(9))
    expect anonymous().send(Server.reset.set_password(code, "a-password")) fails e
      and e.message == "This link has been used or has expired."
    manager = signed_in("manager")
    expect rows_of(manager.open_tab("/people"))[1]
      == "ned | ned@example.com | Engineer, North | Invited"
    expect accepts(send_invitation(manager, "ned", north))
  })
}

// ## Random steps, against a plain model

// `sender` is whoever last invited them, until they accept. Disabling them ends their own link.
data Account {
  is_manager: Bool,
  sender: Text? = none,
  has_link: Bool = false,
  is_disabled: Bool = false,
}

type Step = invite(is_manager: Bool) | set_job(is_manager: Bool) | disable | enable | accept

fn is_in_charge(account: Account?) -> Bool {
  account is some(it) and it.is_manager and it.sender is none and not it.is_disabled
}

fn random_step(edit rng: random.Rng, account: Account?) -> Step {
  known = account else return :invite(rng.below(4) > 0)
  if known.is_disabled { return :enable }
  match (rng.below(6), known.sender) {
    (0, _) => :disable
    (1 | 2, some(_)) => :accept
    (3 | 4, some(_)) => :invite(rng.below(4) > 0)
    else => :set_job(rng.below(3) > 0)
  }
}

fn apply(edit accounts: Map<Text, Account>, by: Str, name: Str, step: Step) {
  edit account = accounts.get_or_insert(name, Account { is_manager: false })
  match step {
    :invite(is_manager) => account = Account { is_manager, sender: Text(by), has_link: true }
    :set_job(is_manager) => account.is_manager = is_manager
    :disable => account = Account { ..account, has_link: false, is_disabled: true }
    :enable => account.is_disabled = false
    :accept => if account.has_link { account = Account { is_manager: account.is_manager } }
  }

  before = copy accounts
  accounts.retain((_, it) => it.sender is not some(sender) or is_in_charge(before.get(sender)))
}

test "whoever invites, disables or demotes whom, an invitation lasts just as long as its sender" (
  seed: u32,
) with scenarios {
  set_time_limit(120s)
  play(() => {
    (first, north) = (signed_in("manager"), in_new_district("North"))
    var rng = random.new(seed), accounts = Map<Text, Account>(), codes = Map<Text, Text>()
    accounts["manager"] = Account { is_manager: true }
    for name in ["ann", "bo"] {
      _ = invited(name, :manager)
      accounts[name] = Account { is_manager: true }
    }

    for _ in 0..40 {
      name = ["ann", "bo", "cy", "di", "ed"][rng.below(5)]
      managers = accounts.keys().filter(it => it != name and is_in_charge(accounts.get(it)))
      by = copy managers[max(rng.below(managers.size), rng.below(managers.size))]
      (client, step) = (signed_in(by), random_step(edit rng, accounts.get(name)))
      id = first.send(Server.people.list()).first_where(it => it.name == name)?.id else ""
      match step {
        :invite(is_manager) =>
          codes[name] = send_invitation(client, name, if is_manager { :manager } else { north })
        :set_job(is_manager) =>
          _ = client.send(Server.people.set_job(id, if is_manager { :manager } else { north }))
        :disable | :enable => _ = client.send(Server.people.set_disabled(id, step is :disable))
        :accept => expect accepts(codes[name]) == accounts[name].has_link
      }

      apply(edit accounts, by, name, step)
      listed = first.send(Server.people.list())
      expect listed.map(it => (copy it.email, it.role is :manager, it.is_invited, it.is_disabled))
        == accounts.map(
          (who, it) => ("{who}@example.com", it.is_manager, it.sender is not none, it.is_disabled)
        )
    }

    for name, code in codes {
      expect accepts(code) == (accounts.get(name)?.has_link else false)
    }
  })
}
