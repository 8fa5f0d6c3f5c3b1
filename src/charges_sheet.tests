import server/scenarios { anonymous }
import ./main { play }
import ./region { set_up_season }

test "the sheet has a row for each district in each outing that wasn't canceled" with scenarios {
  play(() => {
    sheet = set_up_season().manager.get("/charges/2027")
    expect sheet.body.lines()[0].ends_with("District,Work,Travel share,Charged,Saved,Lost")
    expect sheet.body.lines()[1..] == [
      "Eel River,2027-03-01,2027-03-07,Fixed,North,3.0,1.5,4.5,0.5,0.0",
      "Eel River,2027-03-01,2027-03-07,Fixed,Coast,1.0,0.5,1.5,1.5,0.0",
      "Pine Gap,2027-03-15,2027-03-26,Reserved,North,2.0,2.0,4.0,1.0,0.0",
      "Pine Gap,2027-03-15,2027-03-26,Reserved,Hills,1.0,1.0,2.0,2.0,0.0",
      "Salt Canyon,2027-04-05,2027-04-18,Reserved,North,5.0,2.5,7.5,1.5,0.0",
      "Salt Canyon,2027-04-05,2027-04-18,Reserved,Coast,3.0,1.5,4.5,2.5,0.0",
    ]
    expect anonymous().get("/charges/2027").status() == 401
  })
}
