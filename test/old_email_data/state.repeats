ùÏ;Bp'-X§´'*»ì¾©îBßmàžÿþãÄ­dzd}