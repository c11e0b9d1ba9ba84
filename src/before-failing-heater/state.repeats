¼ÖŽÒv³ð‘†9£g8;AdWá8°ì]…6¦Å