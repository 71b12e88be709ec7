// The tabs under the chart.
import widgets/tabs
import ../desk
import ./journey_table { JourneyTable }
import ./last_train_table { LastTrainTable }
import ./poster { Poster }
import ./train_table { TrainTable }
import ./transfer_table { TransferTable }

table Tab     | label: Str    | trouble: Str {
  trains      | "Trains"      | "to review"
  transfers   | "Transfers"   | "broken"
  journeys    | "Journeys"    | "worse"
  last_trains | "Last trains" | "worse"
  notices     | "Notices"     | ""
}

pub view Tables() {
  var selected = Tab.trains

  <section class="tables" aria-label="Comparisons">
    <tabs.Tabs
      id="tables"
      aria-label="Comparisons"
      items={Tab.all}
      selected={@selected}
      on.select={@selected = value}
    >
      view label(tab) {
        {tab.label}
        count = troubles(tab)
        if count > 0 {
          " "
          <span class="badge" class.warning={tab == :trains} class.danger={tab != :trains}>
            "{count} {tab.trouble}"
          </span>
        }
      }
    </tabs.Tabs>
    <tabs.Panel id="tables">
      match @selected {
        :trains => <TrainTable/>
        :transfers => <TransferTable/>
        :journeys => <JourneyTable/>
        :last_trains => <LastTrainTable/>
        :notices => <Poster/>
      }
    </tabs.Panel>
  </section>
}

fn troubles(tab: Tab) -> Int {
  match tab {
    :trains => desk.to_review
    :transfers => desk.transfers.count(it => it.fate == :broken)
    :journeys => journey_table.compared.count(it => it.by_arrival().is_worse())
    :last_trains => last_train_table.compared.count(it => it.by_departure().is_worse())
    :notices => 0
  }
}
