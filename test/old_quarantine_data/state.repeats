m—qêÇ€Îèº¸ö‰v‰î¨€fBµì/Ž@Ê"rF®‹¥vß