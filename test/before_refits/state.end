
557118350 7129 18 2 4302
