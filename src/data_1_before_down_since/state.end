
776751914 14216 31 2 4590
