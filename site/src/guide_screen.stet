// How the count works. A visitor's first screen has a short form of it, beside the sign-in.
import widgets/tabs
import ../../share/setup { Needs }
import ./examples
import ./layout { Brand, Shell }
import ./sandbox { Sandbox }
import ./sign_in { SignInForm }

view GuideScreen() at "/guide" in Shell {
  var needs = Needs.all_of

  <title>"How it's counted"</title>
  <header>
    <hgroup>
      <h1>"How it's counted"</h1>
      <p>"Judges can agree on who wins and disagree on why, so every case is counted twice."</p>
    </hgroup>
  </header>
  <Principles/>
  <tabs.Tabs
    id="examples"
    aria-label="Examples"
    items={Needs.all}
    selected={@needs}
    on.select={@needs = value}
  >
    view label(choice) {
      if choice is :all_of { "An appeal that needs all" } else { "One that needs any" }
    }
  </tabs.Tabs>
  <tabs.Panel id="examples">
    <Sandbox
      key={@needs}
      example={if @needs is :all_of { examples.ferry } else { examples.clock }}
    />
  </tabs.Panel>
}

pub view Welcome() {
  <main class="flow welcome">
    <Brand/>
    <div class="with-aside">
      <hgroup class="pitch">
        <h1>"You agree on who wins. Do you agree on why?"</h1>
        <p>
          "An appeals panel votes in private on each question in a case. At closing, it sees whether its outcome and its reasons command the same majority."
        </p>
      </hgroup>
      <SignInForm/>
      <Sandbox example={examples.ferry} is_brief={true}/>
    </div>
    <Principles/>
  </main>
}

view Principles() {
  <dl class="principles">
    <div>
      <dt>"Sealed until closing"</dt>
      <dd>"Nobody sees a judge's vote before the case closes, not even the clerk."</dd>
    </div>
    <div>
      <dt>"More than half"</dt>
      <dd>
        "A reason or an outcome needs more than half of the sitting judges, counting any who didn't vote."
      </dd>
    </div>
    <div>
      <dt>"One award"</dt>
      <dd>
        "It's the highest amount that such a majority would meet or exceed. A judge who would dismiss finds nothing owed."
      </dd>
    </div>
  </dl>
}
