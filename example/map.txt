chr1 1000
chr1 2000
chr1 3000
chr1 4000
chr1 5000
chr1 6000
chr1 7000
chr1 8000
chr2 1000
chr2 2000
chr2 3000
chr2 4000
