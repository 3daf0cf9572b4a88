// The bar under the stage, with the tools and the calendar.
import icons { Icon }
import ./game/building
import ./game/calendar
import ./game/looking_back
import ./tools { Tool }

pub view Dock() {
  <div class="dock">
    <div class="tools" role="group" aria-label="Tools">
      for tool in Tool.all {
        <button
          class="plain tool"
          aria-pressed={building.tool == tool}
          disabled={looking_back.is_active and tool != :watch}
          on.click={building.take_up(tool)}
        >
          <ToolIcon tool={tool}/>
          {tool.label}
        </button>
      }
    </div>
    <div class="row history">
      <button
        class="ghost icon"
        aria-label="Undo"
        data-tip="Undo"
        disabled={not building.can_undo}
        on.click={building.undo()}
      >
        <Icon name={icons.undo_2}/>
      </button>
      <button
        class="ghost icon"
        aria-label="Redo"
        data-tip="Redo"
        disabled={not building.can_redo}
        on.click={building.redo()}
      >
        <Icon name={icons.redo_2}/>
      </button>
    </div>
    <div class="row calendar">
      <button
        aria-pressed={calendar.are_years_passing}
        disabled={looking_back.is_active}
        on.click={calendar.toggle_years()}
      >
        <Icon name={if calendar.are_years_passing { icons.pause } else { icons.play }}/>
        "Let years pass"
      </button>
      <button class="primary" disabled={looking_back.is_active} on.click={calendar.next_spring()}>
        "Next spring"
      </button>
    </div>
  </div>
}

// The tools that lay a tile show a small picture of it.
view ToolIcon(tool: Tool) {
  if tool == :watch {
    <Icon name={icons.binoculars}/>
  } else if tool == :chisel {
    <Icon name={icons.pickaxe}/>
  } else {
    <svg viewBox="0 0 24 24" aria-hidden="true">
      <path fill="#c19872" d="M3 3h17l2 7-1 5 1 7H2l1-6-1-6z"/>
      match tool {
        :rock => <path fill="none" stroke="#8a6850" d="M3 9l19-1M3 16l18-1M10 9v7M16 15v7"/>
        :ledge => {
          <path fill="#6e5649" d="M2.4 15L3 9l3-2h12l3.6 2-.6 6z"/>
          <path fill="#f3e3c4" d="M0 15h24v2.5H0z"/>
        }
        :crack => <path fill="#4a4049" d="M9 3h6l-2 6 3 5-1 8H8l2-7-3-5z"/>
        :turf => {
          <path fill="#76523a" d="M3 3h17l2 7-1 4H2.7L2 10z"/>
          <path fill="#7fb24c" d="M1 2h22v5l-3 2-2.5-2-3 2L12 7 9.5 9l-3-2L4 9 1 7z"/>
        }
        :watch | :chisel => {}
      }
    </svg>
  }
}
