// The report on the two days, set as the harbor's newspaper.
import fields
import icons { Icon }
import extra/data_table
import ../rules/clock { Day }
import ../rules/report { headline, notices, routine, told }
import ../rules/verdict { Verdict }
import ../state/planner
import ./near_misses { NearMisses }
import ./people { NameTag }

pub view Gazette() {
  <section class="sheet gazette">
    <p class="masthead">
      "The {planner.harbor.name.strip_prefix("The ") else planner.harbor.name} Gazette"
    </p>
    <h2>{headline(planner.harbor, planner.forecast.journeys)}</h2>
    <div class="both-days">
      for day in Day.all { <News day={day}/> }
    </div>
    <NearMisses/>
    <RollCall/>
  </section>
}

view News(day: Day) {
  <div class="news {day.name}">
    <h3>{day.label}</h3>
    for notice in notices(planner.harbor, planner.forecast.journeys, day) {
      <p class.bad={notice.trouble is not none}>
        match notice.trouble {
          some(:stranded(_)) => <Icon name={icons.moon}/>
          some(:missed(_)) => <Icon name={icons.x}/>
          some(_) => <Icon name={icons.clock}/>
          none => <Icon name={icons.house}/>
        }
        {notice.sentence}
      </p>
    }
  </div>
}

pub data Line {
  index: Size,
  name: Text,
  trade: Text,
  home: Text,
  routine: Text,
  monday: Text,
  tuesday: Text,
}

pub Line is fields.Fields

fn line_of(index: Size) -> Line {
  (resident, journey) = (planner.harbor.residents[index], planner.forecast.journeys[index])
  Line {
    index,
    name: resident.name,
    trade: resident.trade,
    home: planner.harbor.districts[resident.home].name,
    routine: routine(planner.harbor, resident),
    monday: told(planner.harbor, Verdict.of(journey, :monday)),
    tuesday: told(planner.harbor, Verdict.of(journey, :tuesday)),
  }
}

view RollCall() {
  live columns = [
    data_table.column("name", "Resident"),
    data_table.column("home", "Home"),
    data_table.column("routine", "Each day", cell_class: "wrap"),
    data_table.column("monday", "Monday"),
    data_table.column("tuesday", "Tuesday"),
  ]
  live lines = List.filled_by(planner.harbor.residents.size, index => line_of(index))
  live table = data_table.table(@lines, line => line.name, @columns)

  <data_table.Table table={@table} label="Roll call">
    view cell(line, field) {
      if field == "name" {
        <NameTag index={line.index}/>
        <span class="muted">{line.trade}</span>
      } else {
        {@table.cell_text(line, field)}
      }
    }
  </data_table.Table>
}
