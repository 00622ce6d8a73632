// The choice of how to touch the arms.
import icons { Icon }
import ./hand { Tool }
import ./sea

pub view Toolbox() {
  <section aria-labelledby="tools-title">
    <header><h2 id="tools-title">"Touch the arms"</h2></header>
    <div class="tools">
      for tool in Tool.all {
        <button
          class="plain"
          aria-label={tool.label}
          aria-keyshortcuts="{Int(tool) + 1}"
          aria-pressed={sea.tool == tool}
          on.click={sea.choose(tool)}
        >
          match tool {
            :flick => <Icon name={icons.pointer}/>
            :stroke => <Icon name={icons.audio_waveform}/>
            :pinch => <Icon name={icons.hand_grab}/>
            :stiffen => <Icon name={icons.snowflake}/>
          }
          {tool.label}
          <kbd class="keys-only">"{Int(tool) + 1}"</kbd>
        </button>
      }
    </div>
    <p class="aside advice">{sea.tool.advice}</p>
    <label>
      <input
        type="checkbox"
        role="switch"
        checked={sea.are_fish_welcome}
        on.change={sea.welcome_fish(checked)}
      />
      "Let lanternfish brush the arms"
    </label>
  </section>
}
