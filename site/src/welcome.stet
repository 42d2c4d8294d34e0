// What a visitor sees: what the board is for, and the form to sign in.
import icons { Icon }
import ../../share/board { Board, Journey, JourneyId, Language, LanguageId, Screen, ScreenId }
import ../../share/coverage { Coverage }
import ./layout { app_name }
import ./route_map { RouteMap }
import ./sign_in { SignInForm }

pub view Welcome() {
  <main class="welcome">
    <div class="pitch">
      <Icon name={icons.languages} class="mark"/>
      <h1>{app_name}</h1>
      <p>
        "Follow your shoppers through the app, and find the screens where they'd suddenly meet another language."
      </p>
    </div>
    <div class="form"><SignInForm/></div>
    <div class="routes"><Example/></div>
  </main>
}

// This is made up, since a visitor sees nothing of the real board.
view Example() {
  screens = ["Search", "Cart", "Address", "Payment", "Receipt"].map(name => Screen {
    id: ScreenId(name),
    name,
    area: "",
  })

  journey = Journey {
    id: JourneyId("example"),
    name: "Search and pay",
    steps: screens.map(screen => screen.id),
  }

  hindi = Language { id: LanguageId("hindi"), name: "Hindi", ready: Set.of([ScreenId("Address")]) }
  marathi = Language {
    id: LanguageId("marathi"),
    name: "Marathi",
    ready: Set.of(["Search", "Cart", "Receipt"].map(name => ScreenId(name))),
    fallback: hindi.id,
  }

  board = Board { screens, languages: [hindi, marathi] }

  <RouteMap
    board={board}
    language={marathi}
    coverage={Coverage.of(board, marathi)}
    journey={journey}
  >
    view heading() { <h2>"An example journey"</h2> }
  </RouteMap>
}
