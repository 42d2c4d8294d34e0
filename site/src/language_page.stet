// One language: what its shoppers would see, and what to do about it.
import widgets/tabs
import ../../share/board { Board, Language, LanguageId }
import ../../share/coverage { Coverage }
import ../../src/account { Me }
import ../../src/overview
import ./checklist_tab { ChecklistTab }
import ./fallback_tab { FallbackTab }
import ./history_tab { HistoryTab }
import ./journeys_tab { JourneysTab }
import ./launch { LaunchBadge }
import ./layout { Missing, Shell }
import ./phrases
import ./sending
import ./settings_tab { SettingsTab }
import ./wording_badges { WordingCounts }

table Tab   | label: Str {
  journeys  | "Journeys"
  checklist | "Checklist"
  fallback  | "Fallback"
  history   | "History"
  settings  | "Leads and launch"
}

view LanguagePage(id: Text, edit tab: Tab = :journeys) at "/languages/{id}" in Shell {
  live me = await Server.account.me()
  live board = await Server.overview.get()

  if @board.language(LanguageId(id)) is some(language) {
    <LanguageDetail board={@board} language={language} me={@me} tab={edit @tab}/>
  } else {
    <Missing what="language"/>
  }
}

view LanguageDetail(board: Board, language: Language, me: Me, edit tab: Tab) {
  live offered = Tab.all.filter(it => it != :settings or me.may_plan)
  live open_tab = if @offered.has(@tab) { @tab } else { Tab.journeys }
  live may_lead = me.leads.has(language.id)
  live coverage = Coverage.of(board, language)
  live requests = sending.request_sender(board)

  <title>{language.name}</title>
  <header>
    <hgroup>
      <div class="row">
        <h1>{language.name}</h1>
        <LaunchBadge launch={language.launch} is_ready={@coverage.completes_all(board.journeys)}/>
      </div>
      <p>"{phrases.leads(language)} · {phrases.fallback(board, language)}"</p>
    </hgroup>
    <WordingCounts board={board} language={language}/>
  </header>
  <Figures board={board} coverage={@coverage}/>
  <tabs.Tabs
    id="language"
    aria-label="Views"
    items={@offered}
    selected={@open_tab}
    on.select={@tab = value}
  >
    view label(item) { {item.label} }
  </tabs.Tabs>
  <tabs.Panel id="language">
    match @open_tab {
      :journeys => <JourneysTab
        board={board}
        language={language}
        requests={@requests}
        may_lead={@may_lead}
      />
      :checklist => <ChecklistTab
        board={board}
        language={language}
        requests={@requests}
        may_lead={@may_lead}
      />
      :fallback => <FallbackTab
        board={board}
        language={language}
        requests={@requests}
        may_lead={@may_lead}
      />
      :history => <HistoryTab language_id={language.id}/>
      :settings => <SettingsTab language={language} requests={@requests}/>
    }
  </tabs.Panel>
}

view Figures(board: Board, coverage: Coverage) {
  <dl class="stats">
    <div>
      <dt>"Journeys complete"</dt>
      <dd>"{coverage.complete_count(board.journeys)} of {board.journeys.size}"</dd>
    </div>
    <div>
      <dt>"Language switches"</dt>
      <dd>
        if coverage.switches_to_show(board.journeys) is some(count) { "{count}" } else { "—" }
      </dd>
    </div>
    <div><dt>"Screens ready"</dt><dd>"{coverage.ready.size} of {board.screens.size}"</dd></div>
  </dl>
}
