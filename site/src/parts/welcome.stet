// The first screen, for a book that has nothing in it yet.
import icons { Icon }
import ../store

pub view Welcome(on.begin) {
  <div class="welcome">
    <div class="stack">
      <h1>"You do the helping. This does the counting."</h1>
      <p class="lead">
        "Log each visit or food parcel under a nickname. Help Log works out which grant it counts toward, shows which promises are falling behind, and has the totals ready when a report is due."
      </p>
      <div class="row">
        <button class="primary" on.click={on.begin()}>"Add my first grant"</button>
        <button on.click={await store.open_example()}>"Look around an example"</button>
      </div>
      <p>
        "Starting partway through? Add your grants, then "
        <a href="/log/bring-in">"bring in a spreadsheet of past help"</a>
        " from Log."
      </p>
      <p class="muted">"There's no account, and your log never leaves this browser."</p>
    </div>
    <Jars/>
  </div>
  <ul class="rules">
    <li class="card">
      <Icon name={icons.split}/>
      <h2>"One act, one grant"</h2>
      <p>"No visit or parcel is claimed twice, or under a grant whose dates or area don't fit."</p>
    </li>
    <li class="card">
      <Icon name={icons.house}/>
      <h2>"One household, once"</h2>
      <p>
        "If Blue door turns out to be Mrs B, merge them. Each funder's count puts itself right."
      </p>
    </li>
    <li class="card">
      <Icon name={icons.lock}/>
      <h2>"Sent means sent"</h2>
      <p>
        "Entries shift to where they're needed until they're in a report. After that they never move."
      </p>
    </li>
  </ul>
}

view Jars() {
  <svg
    class="jars"
    viewBox="0 0 420 270"
    role="img"
    aria-label="Three jars on a kitchen table, filled to different heights"
  >
    <circle class="sun" cx="215" cy="140" r="128"/>
    <Jar left={40} top={95} level={140} color={0}/>
    <Jar left={160} top={55} level={172} color={1}/>
    <Jar left={280} top={115} level={150} color={2}/>
    <circle class="coin grant-1" cx="210" cy="22" r="11"/>
    <rect class="table" x="0" y="240" width="420" height="14" rx="7"/>
    <path class="table" d="M36 254h16v16H36zM368 254h16v16h-16z"/>
  </svg>
}

// The dashed line across each jar is where it should have got to.
view Jar(left: Int, top: Int, level: Int, color: Int) {
  <g class="grant-{color}" transform="translate({left} 0)">
    <rect class="glass" x="0" y={top} width="100" height={239 - top} rx="20"/>
    <rect class="filling" x="7" y={level} width="86" height={232 - level} rx="14"/>
    <path class="mark" d="M7 {top + 52}h86"/>
    <rect class="lid" x="14" y={top - 13} width="72" height="15" rx="5"/>
    <rect class="label" x="24" y="186" width="52" height="32" rx="4"/>
    <path class="tally" d="M38 193v18M46 193v18M54 193v18M62 193v18M33 207l34-10"/>
  </g>
}
