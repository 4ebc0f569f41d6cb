// The buttons along the top of the map.
import icons { Icon }
import uploads
import widgets/shortcuts
import ./commands { Order }
import ./library { Library }
import ./modal { Modal }
import ./opening
import ./session
import ./tools { Tool }

table icon_for(tool: Tool) -> icons.Drawing {
  :market => icons.signpost
  :river  => icons.droplets
  :hill   => icons.mountain
  :level  => icons.shovel
  :look   => icons.search
}

pub view Toolbar() {
  <div class="panel tools" role="group" aria-label="Tools">
    for tool in Tool.all {
      <button class="ghost" aria-pressed={tools.in_hand == tool} on.click={tools.pick(tool)}>
        <Icon name={icon_for(tool)}/>{tool.label}
      </button>
    }
    <OrderButton
      order={:undo_stroke}
      icon={icons.undo_2}
      label="Undo stroke"
      disabled={not tools.can_undo_stroke}
    />
  </div>
  <div class="panel actions">
    if session.is_founded {
      <OrderButton order={:raze} icon={icons.flame} label="Raze the town"/>
    }
    <OrderButton order={:new_land} icon={icons.dices} label="New land"/>
    <OrderButton order={:my_towns} icon={icons.library} label="My towns"/>
    <OrderButton order={:save_town} icon={icons.save} label="Save the town"/>
    <uploads.FileButton
      class="ghost icon"
      aria-label="Open a town"
      data-tip="Open a town"
      multiple={false}
      on.files={for file in value { opening.open(:file(file)) }}
    >
      <Icon name={icons.folder_open}/>
    </uploads.FileButton>
    <OrderButton order={:save_picture} icon={icons.image_down} label="Save a picture"/>
    <OrderButton order={:help} icon={icons.info} label="Help"/>
  </div>
  if commands.shows_towns { <Library on.close={commands.obey(:my_towns)}/> }
  if commands.shows_help { <Help/> }
}

view OrderButton(order: Order, icon: icons.Drawing, label: Str, ...button) {
  <button
    class="ghost icon"
    aria-label={label}
    data-tip={label}
    on.click={commands.obey(order)}
    ...
  >
    <Icon name={icon}/>
  </button>
}

view Help() {
  <Modal aria-label="How it works" on.close={commands.obey(:help)}>
    <h2 tabindex="-1" autofocus>"How it works"</h2>
    <p>
      "Streets are paid for from the treasury, and cost more on slopes and over water. Each block "
      "that they close is divided into lots, whose taxes pay for more."
    </p>
    <p>
      "Drag to move the map, and scroll or pinch to zoom. With a brush in hand, move it with two "
      "fingers or the right button. While the map has the focus, the arrow keys, + and − work too."
    </p>
    <p>
      "Undo stroke, beside the tools, takes back the last stroke of River, Hill or Level, and then "
      "the one before, for up to twenty painted since this map came to the table. It never takes "
      "back a market or a year, so it's dimmed once the town has spread onto that stroke's ground. "
      "There's no redo."
    </p>
    <p>
      "Whatever you paint or found is kept in this browser, and comes back paused at the year that "
      "was on show. My towns lists it all. Only Delete or Raze removes a town, and you have ten "
      "seconds to undo that, which F8 reaches. If two tabs change one town, both versions are kept."
    </p>
    <p>
      "Save the town downloads a file that Open a town can read in any browser, as a new entry. A "
      "damaged town, or one from a version that grows towns differently, is refused. If the "
      "browser has no room for a town, the page says so, and you can still save it."
    </p>
    <shortcuts.Sheet commands={commands.all}/>
    <footer>
      <a href="?seed={session.world.seed}" target="_blank">"A link to this land"</a>
      <button class="primary" on.click={commands.obey(:help)}>"Done"</button>
    </footer>
  </Modal>
}
