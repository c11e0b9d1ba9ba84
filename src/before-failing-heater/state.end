
2629074665 13300 22 2 4744
