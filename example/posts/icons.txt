[b][color=navy]Installing the icon pack[/color][/b]

[color=red]Back up [highlight]~/.icons[/highlight] first![/color]
[list]
[*][color=green]Safe:[/color] copy the folder, as [url=https://example.com/faq]the FAQ[/url] says.
[*][color=darkorange]Risky:[/color] overwrite the system's icons.
[/list]
[quote=Ann][color=purple]It worked once I [highlight=lightgreen]logged out[/highlight].[/color][/quote]
[code]gtk-update-icon-cache ~/.icons/[name][/code]
[highlight=navy][color=white]Tip[/color][/highlight] [color=gray]Edited in 2009.[/color]
