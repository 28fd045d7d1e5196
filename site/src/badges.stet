// A note's level, as a badge. Each has an icon as well as a color.
import icons { Icon }
import ../../share/advice { Level }

pub view LevelBadge(level: Level) {
  <span class="level level-{level.name}">
    match level {
      :decline => <Icon name={icons.ban}/>
      :refer => <Icon name={icons.flag}/>
      :act => <Icon name={icons.clipboard_check}/>
      :inform => <Icon name={icons.lightbulb}/>
    }
    {level.label}
  </span>
}
