import site
import widgets/tooltips
import ./views/day { DayPanel }
import ./views/drawer { Drawer }
import ./views/judge_switch { JudgeSwitch }
import ./views/messages { Messages }
import ./views/standings { Standings }
import ./views/year { YearPanel }

const config = site.Config { wasm: ["site/src/rules/heavy"] }

view Page() {
  <main>
    <header>
      <h1>"Mixing the Till Float"</h1>
      <p>
        "At a Brazilian cash-and-carry, the till stops whenever its operator has to call for change. "
        "Slide the opening money among notes and coins, and keep the queue moving."
      </p>
    </header>
    <Drawer/>
    <DayPanel/>
    <YearPanel/>
    <JudgeSwitch/>
    <Standings/>
    <Messages/>
    <tooltips.Tooltips/>
  </main>
}
