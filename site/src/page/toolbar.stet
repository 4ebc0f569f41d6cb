// The buttons along the top of the map.
import icons { Icon }
import ./tools { Tool }

table icon_for(tool: Tool) -> icons.Drawing {
  :market => icons.signpost
  :river  => icons.droplets
  :hill   => icons.mountain
  :level  => icons.shovel
  :look   => icons.search
}

pub view Toolbar() {
  <div class="panel tools" role="group" aria-label="Tools">
    for tool in Tool.all {
      <button class="ghost" aria-pressed={tools.in_hand == tool} on.click={tools.pick(tool)}>
        <Icon name={icon_for(tool)}/>{tool.label}
      </button>
    }
  </div>
}
