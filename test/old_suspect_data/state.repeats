Wc–C–э–Ї‡ц+W!ью)‡SJ	Jс“·М:`Й Ѓz