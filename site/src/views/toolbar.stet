// The buttons along the top of the page.
import icons { Icon }
import widgets/menus
import ../commands { Command }
import ./help { Help }

pub view CommandButton(command: Command, children: view(), ...button) {
  <button disabled={not commands.can_run(command)} on.click={commands.run(command)} ...>
    children()
    <span class="words">{command.label}</span>
  </button>
}

pub view IconButton(command: Command, children: view()) {
  <CommandButton command={command} class="ghost icon" data-tip={command.label}>
    children()
  </CommandButton>
}

pub view Toolbar() {
  var shows_help = false

  <div class="tools">
    <CommandButton command={:add} class="primary"><Icon name={icons.plus}/></CommandButton>
    <CommandButton command={:fill_gaps}><Icon name={icons.wand_sparkles}/></CommandButton>
    <CommandButton command={:fit} aria-busy={commands.is_fitting}>
      <Icon name={icons.shrink}/>
    </CommandButton>
    <div class="icons">
      <IconButton command={:undo}><Icon name={icons.undo_2}/></IconButton>
      <IconButton command={:redo}><Icon name={icons.redo_2}/></IconButton>
      <menus.Menu aria-label="More" class="ghost icon">
        view label() { <Icon name={icons.ellipsis}/> }
        <menus.MenuItem on.click={@shows_help = true}>"Legend and keys"</menus.MenuItem>
        for command in [Command.lay_out, :clear, :restore] {
          <menus.MenuItem disabled={not commands.can_run(command)} on.click={commands.run(command)}>
            {command.label}
          </menus.MenuItem>
        }
      </menus.Menu>
    </div>
  </div>
  if @shows_help { <Help on.close={@shows_help = false}/> }
}
