[COLOR="Red"]Wh[/COLOR][COLOR="DarkRed"]ich [/COLOR][COLOR="DarkOrange"]key [/COLOR][COLOR="Olive"]op[/COLOR][COLOR="Green"]ens [/COLOR][COLOR="Lime"]the [/COLOR][COLOR="Teal"]run [/COLOR][COLOR="Blue"]dia[/COLOR][COLOR="Indigo"]log[/COLOR][COLOR="Magenta"]?[/COLOR]

Select to see the answer: [highlight=black]Alt+F2[/highlight]
