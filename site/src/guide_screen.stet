// How the count works. A visitor's first screen has a short form of it, beside the sign-in.
import widgets/tabs
import ../../share/setup { Needs }
import ./examples
import ./layout { Brand, Shell }
import ./sandbox { Sandbox }
import ./sign_in { SignInForm }

view GuideScreen() at "/guide" in Shell {
  var needs = Needs.all_of

  <title>"How it's counted"</title>
  <header>
    <hgroup>
      <h1>"How it's counted"</h1>
      <p>"Judges can agree on who wins and disagree on why, so every case is counted twice."</p>
    </hgroup>
  </header>
  <Principles/>
  <tabs.Tabs
    id="examples"
    aria-label="Examples"
    items={Needs.all}
    selected={@needs}
    on.select={@needs = value}
  >
    view label(choice) {
      if choice is :all_of { "An appeal that needs all" } else { "One that needs any" }
    }
  </tabs.Tabs>
  <tabs.Panel id="examples">
    <Sandbox
      key={@needs}
      example={if @needs is :all_of { examples.ferry } else { examples.clock }}
    />
  </tabs.Panel>
  <Stages/>
  <Safeguards/>
}

pub view Welcome() {
  <main class="flow welcome">
    <Brand/>
    <div class="with-aside">
      <hgroup class="pitch">
        <h1>"You agree on who wins. Do you agree on why?"</h1>
        <p>
          "An appeals panel votes in private on each question in a case. At closing, it sees whether its outcome and its reasons command the same majority."
        </p>
      </hgroup>
      <SignInForm/>
      <Sandbox example={examples.ferry} is_brief={true}/>
    </div>
    <Principles/>
  </main>
}

view Principles() {
  <dl class="principles">
    <div>
      <dt>"Sealed until closing"</dt>
      <dd>
        "The app shows nobody else a judge's vote before the voting closes, not even the clerk. But votes aren't encrypted on the server's disk, so whoever runs the server could read them."
      </dd>
    </div>
    <div>
      <dt>"More than half"</dt>
      <dd>
        "A reason or an outcome needs more than half of the sitting judges, counting any who didn't vote."
      </dd>
    </div>
    <div>
      <dt>"One award"</dt>
      <dd>
        "Only a judgment that allows the appeal awards anything. It's the highest amount that such a majority would meet or exceed."
      </dd>
    </div>
  </dl>
}

view Stages() {
  <section class="stack">
    <h2>"From a vote to a judgment"</h2>
    <dl class="principles">
      <div>
        <dt>"The governing count"</dt>
        <dd>
          "The clerk chooses judge by judge or question by question. The panel sees which before voting, and it's fixed once voting opens."
        </dd>
      </div>
      <div>
        <dt>"The first vote"</dt>
        <dd>
          "It gives judgment if both counts allow the appeal, or both dismiss it. If it's counted and gives none, the case “Needs a second vote”, and nothing is awarded yet."
        </dd>
      </div>
      <div>
        <dt>"The second vote"</dt>
        <dd>
          "The clerk opens it, and the same panel votes afresh, with the first result to read. The governing count gives judgment. If it has no majority, or the vote is withdrawn or has no quorum, the case ends as “No judgment”. There's never a third."
        </dd>
      </div>
      <div>
        <dt>"In the alternative"</dt>
        <dd>
          "A judge who would dismiss finds nothing owed. But where question by question governs, the appeal can succeed without them, so they may name what's owed if it does. That counts like any other amount, and a blank is nothing."
        </dd>
      </div>
      <div>
        <dt>"The judgment"</dt>
        <dd>
          "It gives the outcome, its reasons, the judges who concluded the opposite and any award, and it never changes. Its reasons are the questions that more than half answered its way."
        </dd>
      </div>
      <div>
        <dt>"Older cases"</dt>
        <dd>
          "A case that opened before there was a governing count keeps its rules and its result. It has one vote and no judgment, and neither count prevails."
        </dd>
      </div>
    </dl>
  </section>
}

view Safeguards() {
  <section class="stack">
    <hgroup>
      <h2>"What protects a result"</h2>
      <p>"Each of these applies anew to a second vote. A judge who stepped aside stays aside."</p>
    </hgroup>
    <dl class="principles">
      <div>
        <dt>"Time to vote"</dt>
        <dd>
          "A clerk can close early only once every sitting judge has voted, and can move the closing time later but never earlier. At that time the vote closes, even with votes missing. Until then the clerk can withdraw it, which unseals nothing."
        </dd>
      </div>
      <div>
        <dt>"A quorum of two"</dt>
        <dd>
          "If judges step aside until fewer than two are sitting, the case ends as “No quorum” when its first vote closes, or as “No judgment” in a second. Nothing is counted or awarded, and any vote stays sealed. It can be set out again."
        </dd>
      </div>
      <div>
        <dt>"Lockouts show"</dt>
        <dd>
          "If an admin disables a sitting judge or withdraws their invitation during the voting, the case says so beside their name, for good, on the vote that it touched. So it does if they're still locked out when a second vote opens. Their seat and any vote stand."
        </dd>
      </div>
      <div>
        <dt>"Changed names show"</dt>
        <dd>
          "If a judge's name as a vote ends isn't the one that they had when the case's first vote opened, that vote gives both, as in “Bo (seated as Di)”."
        </dd>
      </div>
    </dl>
  </section>
}
