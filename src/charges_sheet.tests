import csv
import server/scenarios { TestClient, anonymous, checkpoint, wait }
import ../share/samples { april, date, lost }
import ./helpers/mailboxes { whole_mail_to }
import ./helpers/region { add_district, set_up_region, set_up_season, set_up_shared_outing }
import ./helpers/screens { download, idle_hills, salt_canyon }
import ./main { play }

fn cells_of(client: TestClient) -> List<List<Text>> {
  csv.rows(client.get("/charges/2027").body, ',')
}

const shared_outing_rows: List<Text> = [
  "{salt_canyon},Reserved,North,3.0,3.0,6.0,1.0,0.0,20.0,14.0",
  "{salt_canyon},Reserved,Coast,1.0,1.0,2.0,3.0,0.0,10.0,8.0",
  idle_hills,
]

test "the sheet has a row for each district in each outing that wasn't canceled" with scenarios {
  play(() => {
    expect download(set_up_season().manager) == [
      "Eel River,2027-03-01,2027-03-07,Fixed,North,3.0,1.5,4.5,0.5,0.0,20.0,4.0",
      "Eel River,2027-03-01,2027-03-07,Fixed,Coast,1.0,0.5,1.5,1.5,0.0,10.0,4.0",
      "Pine Gap,2027-03-15,2027-03-26,Reserved,North,2.0,2.0,4.0,1.0,0.0,20.0,4.0",
      "Pine Gap,2027-03-15,2027-03-26,Reserved,Hills,1.0,1.0,2.0,2.0,0.0,5.0,3.0",
      "Salt Canyon,2027-04-05,2027-04-18,Reserved,North,5.0,2.5,7.5,1.5,0.0,20.0,4.0",
      "Salt Canyon,2027-04-05,2027-04-18,Reserved,Coast,3.0,1.5,4.5,2.5,0.0,10.0,4.0",
    ]
    expect anonymous().get("/charges/2027").status() == 401
  })
}

// ## Allowance and Left

test "a district with an allowance and no outing has a row at the end" with scenarios {
  play(() => {
    expect download(set_up_shared_outing().manager) == shared_outing_rows
  })
}

test "what's left is for the whole year, on each of a district's rows" with scenarios {
  play(() => {
    region = set_up_shared_outing()
    id = region.post("Pine Gap", date("2027-05-03"), date("2027-05-09"), days_out: 1, days_back: 1)
    region.enter(id, region.north, [date("2027-05-04"), date("2027-05-05")])
    region.enter(id, region.hills, [date("2027-05-06")])
    expect download(region.manager) == [
      "{salt_canyon},Reserved,North,3.0,3.0,6.0,1.0,0.0,20.0,10.5",
      "{salt_canyon},Reserved,Coast,1.0,1.0,2.0,3.0,0.0,10.0,8.0",
      "Pine Gap,2027-05-03,2027-05-09,Reserved,North,2.0,1.5,3.5,0.5,0.0,20.0,10.5",
      "Pine Gap,2027-05-03,2027-05-09,Reserved,Hills,1.0,0.5,1.5,1.5,0.0,5.0,3.5",
    ]

    region.allow(region.hills, 1)
    expect download(region.manager)[3].ends_with(",1.0,-0.5")
    region.allow(region.hills, 0)
    expect download(region.manager)[3].ends_with(",0.0,-1.5")
  })
}

test "an overrun is a plain negative number, and an allowance of 0 adds no row" with scenarios {
  play(() => {
    region = set_up_shared_outing()
    region.allow(region.coast, 1)
    region.allow(region.hills, 0)
    expect download(region.manager) == [
      "{salt_canyon},Reserved,North,3.0,3.0,6.0,1.0,0.0,20.0,14.0",
      "{salt_canyon},Reserved,Coast,1.0,1.0,2.0,3.0,0.0,1.0,-1.0",
    ]
  })
}

test "a lost day lowers the charge that the mail on closing gave, and adds to what's left"
    with scenarios {
  play(() => {
    var region = set_up_shared_outing()
    since = checkpoint()
    region.close(region.manager)
    wait(10s)
    expect whole_mail_to("nina", since).map(mail => copy mail[1])
      == ["Your district's share of travel is fixed, and its charge will be at most 6 days."]

    region = region.on(april(8))
    region.amend(region.manager, region.north, lost(8))
    expect download(region.manager) == [
      "{salt_canyon},Fixed,North,2.0,3.0,5.0,1.0,1.0,20.0,15.0",
      "{salt_canyon},Fixed,Coast,1.0,1.0,2.0,3.0,0.0,10.0,8.0",
      idle_hills,
    ]
  })
}

test "rows with no outing are in the order that the districts were added" with scenarios {
  play(() => {
    region = set_up_shared_outing()
    region.cancel()
    expect download(region.manager) == [
      ",,,,North,0.0,0.0,0.0,0.0,0.0,20.0,20.0",
      ",,,,Coast,0.0,0.0,0.0,0.0,0.0,10.0,10.0",
      idle_hills,
    ]
  })
}

test "no name runs as a formula or splits its row, and Left is still a plain number"
    with scenarios {
  play(() => {
    region = set_up_region()
    (name, cell) = each(("=1+1", "'=1+1"), ("-A1", "'-A1"), ("Río \"A\",\r\nB", "Río \"A\",\r\nB"))
    district_id = add_district(region.manager, name, 1)
    expect cells_of(region.manager)[4][..5] == ["", "", "", "", cell]

    region.enter(region.post(name, april(20), april(20)), district_id, [april(20)])
    region.allow(district_id, 0)
    expect cells_of(region.manager)[1] == [
      cell,
      "2027-04-20",
      "2027-04-20",
      "Reserved",
      cell,
      "1.0",
      "0.0",
      "1.0",
      "0.0",
      "0.0",
      "0.0",
      "-1.0",
    ]
    expect region.manager.get("/charges/2027").body.contains(",-1.0\r\n")
  })
}

test "odd names are marked and quoted, and what's left never is" with scenarios {
  play(() => {
    region = set_up_region()
    for i, name in ["007", "=1+1", "A, \"B\""] {
      (district_id, day) = (add_district(region.manager, name, 1), april(20 + i))
      region.enter(region.post(name, day, day), district_id, [day])
      region.allow(district_id, 0)
    }

    expect download(region.manager)[..3] == [
      `"'007","2027-04-20","2027-04-20","Reserved","'007","1.0","0.0","1.0","0.0","0.0","0.0",-1.0`,
      `"'=1+1","2027-04-21","2027-04-21","Reserved","'=1+1","1.0","0.0","1.0","0.0","0.0","0.0",-1.0`,
      `"A, ""B""",2027-04-22,2027-04-22,Reserved,"A, ""B""",1.0,0.0,1.0,0.0,0.0,0.0,-1.0`,
    ]
    expect download(region.carl)[0]
      == `"'007","2027-04-20","2027-04-20","Reserved","'007","1.0","0.0","1.0","0.0","0.0","",`
  })
}

test "the download is a private file that Excel reads as UTF-8" with scenarios {
  play(() => {
    reply = set_up_region().manager.get("/charges/2027")
    expect reply.body.starts_with("\u{feff}Area,") and reply.body.ends_with(",5.0,5.0\r\n")
    expect reply.header("cache-control") == "private, no-store"
    expect reply.header("content-security-policy") == "sandbox; default-src 'none'"
    expect reply.header("content-type") == "text/csv; charset=utf-8"
    expect reply.header("content-disposition")
      == `attachment; filename="charges-2027.csv"; filename*=UTF-8''charges-2027.csv`
  })
}

test "each year's sheet has that year's allowances" with scenarios {
  play(() => {
    region = set_up_shared_outing()
    region.allow(region.coast, 12, year: 2028)
    expect download(region.manager, year: 2028) == [",,,,Coast,0.0,0.0,0.0,0.0,0.0,12.0,12.0"]
    expect download(region.manager) == shared_outing_rows
    expect download(region.manager, year: 2029).is_empty()
  })
}

test "an engineer's sheet has every charge, but no other district's allowance" with scenarios {
  play(() => {
    region = set_up_shared_outing()
    north: Text = "{salt_canyon},Reserved,North,3.0,3.0,6.0,1.0,0.0"
    coast: Text = "{salt_canyon},Reserved,Coast,1.0,1.0,2.0,3.0,0.0"
    expect download(region.carl) == ["{north},,", "{coast},10.0,8.0"]
    expect download(region.hana) == ["{north},,", "{coast},,", idle_hills]
  })
}
