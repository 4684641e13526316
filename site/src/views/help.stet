// A dialog with the rules, each beside the thing that it's about, and the keys.
import widgets/dialog { Dialog }
import widgets/shortcuts
import ../art/cheese { wheel }
import ../art/ledges { ledge }
import ../art/people
import ../art/pixels { Sprite }
import ../art/props
import ../commands { commands }
import ../rules/solver { max_positions }
import ./drawing { Pixels }

pub view Help(on.close) {
  <Dialog class="help" aria-label="Rules" on.close={on.close()}>
    <header><h2>"How to catch a moon"</h2><button on.click={on.close()}>"Close"</button></header>
    <ul>
      <Rule sprite={wheel(:full, 0)}>
        "Share a square with the cheese while it's full. "
        "Step into it, drop on it, or let it come to you."
      </Rule>
      <Rule sprite={wheel(:waxing_crescent, 0)}>
        "After each move it rolls a square and turns a phase. "
        "With no floor, it falls a square and keeps its phase."
      </Rule>
      <Rule sprite={ledge(:pale, :staying, 3)}>
        "Pale ledges exist while it shines. The dots count the rolls that they have left."
      </Rule>
      <Rule sprite={ledge(:black, :staying, 2)}>
        "Black ledges exist while it's dark. Ledges are only floors, so you can walk under them."
      </Rule>
      <Rule sprite={ledge(:pale, :vanishing, 1)}>
        "A cracked ledge vanishes on your next move."
      </Rule>
      <Rule sprite={ledge(:pale, :absent, 1)}>"A ledge that's only an outline isn't there."</Rule>
      <Rule sprite={ledge(:pale, :appearing, 1)}>
        "A checkered one appears on your next move, in time to be stepped on."
      </Rule>
      <Rule sprite={people.standing}>
        "Unless it arrives full, it bounces off you, or rolls off your head. "
        "You fall faster than it does, and can't jump."
      </Rule>
      <Rule sprite={props.stone}>
        "You can shove one stone at a time. It makes a wall, or a floor."
      </Rule>
      <Rule sprite={props.rope}>"A rope holds you, but not the cheese or a stone."</Rule>
      <Rule sprite={props.full_mark}>
        "The ring is where it will next turn full, if you only wait, even if you'd fall first. "
        "If it would leave the screen before that, there's no ring."
      </Rule>
      <Rule sprite={wheel(:waning_gibbous, 0)}>
        "After a catch, Another night plays the screen again, with the cheese starting a phase later. "
        "A night that can't be won, or starts with a stone in the air, is skipped, "
        "and only night 1 keeps a best."
      </Rule>
    </ul>
    <shortcuts.Sheet commands={commands}/>
    <WorkshopRules/>
  </Dialog>
}

view WorkshopRules() {
  <section class="workshop-rules">
    <h2>"The workshop"</h2>
    <p>
      "Under Screens, New screen starts a screen of your own, and Remix copies the one in play. "
      "Pick a tool, and click, touch or drag to paint. Or move with the arrows, paint with Space, "
      "and pick tools with 1 to 9. Z undoes, Y redoes, and every edit is saved."
    </p>
    <p>
      "A square holds one thing, and a screen has up to four stones. You and the stones need "
      "something to start on, but the cheese doesn't."
    </p>
    <p>
      "After each edit, the rock looks for the shortest catch, which is par. Once it finds one, the "
      "screen is ready to play, and Copy link lets you send it to a friend. It gives up after "
      "{max_positions.with_commas()} positions, and so do its hints."
    </p>
    <p>
      "Renaming a screen keeps your best and your chase. Any other edit starts them afresh, and "
      "undoing it brings them back."
    </p>
  </section>
}

view Rule(sprite: Sprite, children: view()) {
  <li>
    <svg viewBox="-2 -2 16 16" aria-hidden="true"><Pixels sprite={sprite}/></svg>
    <span>children()</span>
  </li>
}
