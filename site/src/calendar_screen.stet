// The first screen: where the truck is on each day of a month.
import icons { Icon }
import locale
import time { Date, YearMonth }
import ../../src/account
import ../../src/allowances
import ../../src/districts { District }
import ../../src/outings { Listed }
import ./calendar_aside { EngineerAside, ManagerAside, Overrun }
import ./days { DayChip, Weeks, use_of }
import ./layout { Shell }
import ./planning { PostButton }

view CalendarScreen(edit month: YearMonth? = none) at "/" in Shell {
  live me = await Server.account.me()
  live all_districts = await Server.districts.list()
  live listed = await Server.outings.in_month(@month)
  live open = await Server.outings.open()
  live standings = await Server.allowances.standings(none)
  live overruns = await Server.allowances.overruns()
  live shown = @month else @me.today.year_month()
  live heading = locale.date(@shown.first_day(), :month_and_year)

  <title>"Calendar, {@heading}"</title>
  <header>
    <h1>{@heading}</h1>
    <div class="row stepper">
      <button
        class="ghost icon"
        aria-label="Previous month"
        on.click={@month = @shown.plus_months(-1)}
      >
        <Icon name={icons.chevron_left}/>
      </button>
      <button class="ghost" on.click={@month = none}>"Today"</button>
      <button class="ghost icon" aria-label="Next month" on.click={@month = @shown.plus_months(1)}>
        <Icon name={icons.chevron_right}/>
      </button>
    </div>
    if @me.is_manager { <PostButton/> }
  </header>
  for standing in @overruns key (standing.district.id, standing.year) {
    <Overrun standing={standing}/>
  }

  <div class="with-aside">
    <Weeks class="month" first={@shown.first_day()} last={@shown.last_day()} today={@me.today}>
      view cell(day) {
        <span class="day-number">{day.day}</span>
        if @listed.first_where(it => it.outing.plan.includes(day)) is some(found) {
          <OutingDay listed={found} day={day} all_districts={@all_districts} today={@me.today}/>
        }
      }
    </Weeks>
    <aside>
      if @me.is_manager {
        <ManagerAside open={@open} all_districts={@all_districts} today={@me.today}/>
      } else if @standings.first() is some(own) {
        <EngineerAside
          standing={own}
          open={@open}
          all_districts={@all_districts}
          today={@me.today}
        />
      }
    </aside>
  </div>
}

view OutingDay(listed: Listed, day: Date, all_districts: List<District>, today: Date) {
  live plan = listed.outing.plan
  live use = use_of(listed.outing, day, all_districts, today)

  // The outing's name is written where its band begins on each row, and runs on over the next days.
  live begins_row = day == @plan.leaves or day.weekday() == 1 or day.day == 1
  live days_in_row = 1 + min(
    7 - day.weekday(),
    time.days_between(day, min(@plan.returns, day.year_month().last_day())),
  )

  <a
    class="outing-day"
    href="/outings/{listed.id}"
    aria-label="{locale.date(day, :month_and_day)}, {@plan.area}: {@use.label()}"
  >
    if @begins_row {
      <span
        class="band"
        class.closed={listed.outing.status is :closed(_)}
        style.--days={@days_in_row}
      >
        if listed.outing.status is :closed(_) { <Icon name={icons.lock}/> }
        <span>{@plan.area}</span>
      </span>
    }
    <DayChip use={@use}/>
  </a>
}
