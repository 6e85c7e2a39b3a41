// What the controls and the canvas share. Commands wait here for the next frame, which carries them
// out and leaves a new report.
import ./report { Report }
import ./sound
import ./yard/commands { Command }
import ./yard/hand { Tool }

pub var tool = Tool.tug
pub var wind_percent = if Window.matches_media("(prefers-reduced-motion: reduce)") { 0 } else { 40 }
pub var latest = Report {}

// The yard starts over whenever this changes.
pub var wash_number = 1

var waiting: List<Command> = []

pub fn choose_tool(choice: Tool) { @tool = choice }

pub fn set_wind(percent: Int) { @wind_percent = percent.clamp(0, 100) }

pub fn send(command: Command) { @waiting.push(command) }

pub fn take_commands() -> List<Command> { replace(edit @waiting, []) }

pub fn publish(news: Report) {
  sound.follow(@latest, news)
  @latest = news
}

pub fn hang_fresh_wash() {
  @wash_number += 1
  @waiting.clear()
}
