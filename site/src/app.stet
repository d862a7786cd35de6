import icons { Icon }
import router
import widgets/toasts
import ./rules/answers { Answers }
import ./rules/search { Search }
import ./state
import ./views/browse { Browse }
import ./views/budget { Budget }
import ./views/examples { Examples }
import ./views/heading { Heading }
import ./views/offer { BargainOffer, Offer }
import ./views/question { Question }
import ./views/results { Results }
import ./views/sidebar { Sidebar }
import ./views/steps { BackAndNext, Progress, Step }
import ./views/together { Together }

// No handler, action or task agrees to a compromise for the buyer. Only an offer's card does.
claim never uses Search.agree_to except [Offer, BargainOffer]

// The step is in the query string, so that Back works and any static host can serve the page.
view Page(step: Step = :programs) at "/" in Frame { <CurrentStep step={step}/> }

// Such a host also serves the page by its file's name.
view IndexFile(step: Step = :programs) at "/index.html" in Frame { <CurrentStep step={step}/> }

view UnknownAddress() at else in Frame {
  <title>"Not found · Find Me a Laptop"</title>
  <main class="step">
    <Heading title="There's nothing at this address." detail="Your answers are as you left them."/>
    <p><a href="/">"Go to the first question"</a></p>
  </main>
}

view Frame(children: view()) {
  <div class="page">
    <header class="masthead">
      <a class="wordmark" href="/"><Icon name={icons.laptop}/>"Find Me a Laptop"</a>
      <button class="ghost" disabled={state.answers == Answers {}} on.click={start_over()}>
        <Icon name={icons.rotate_ccw}/>"Start over"
      </button>
    </header>
    children()
    <footer class="muted">
      <small>"The laptops and their prices are made up. Your answers stay in this browser."</small>
    </footer>
    <toasts.ToastList/>
  </div>
}

view CurrentStep(step: Step) {
  <title>"{step.label} · Find Me a Laptop"</title>
  <Progress current={step}/>
  <main class="step">
    match step {
      :results => <Results/>
      :catalog => <Browse/>
      else => <Interview step={step}/>
    }
  </main>
}

view Interview(step: Step) {
  <div class="with-sidebar">
    <div class="step">
      match step {
        :together => <Together/>
        :budget => <Budget/>
        else => if step.topic is some(topic) { <Question topic={topic}/> }
      }
      <BackAndNext current={step}/>
      if step == :programs { <Examples/> }
    </div>
    <Sidebar/>
  </div>
}

fn start_over() {
  state.start_with(Answers {}, "We've cleared your answers.")
  router.push("/")
}
