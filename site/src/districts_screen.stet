// The districts that share the truck.
import ../../src/account
import ../../src/districts
import ./layout { Shell }

view DistrictsScreen() at "/" in Shell {
  live me = await Server.account.me()
  live all = await Server.districts.list()

  <title>"Districts"</title>
  <h1>"Districts"</h1>
  <ul class="list">
    for district in @all { <li>{district.name}</li> }
  </ul>
  if @me.is_manager { <NewDistrictForm/> }
}

view NewDistrictForm() {
  <form
    class="row"
    on.submit={
      _ = await Server.districts.add(form)
      form.reset()
    }
  >
    <div><input name="name" aria-label="New district" placeholder="New district" required/></div>
    <button>"Add district"</button>
  </form>
}
