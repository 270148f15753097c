// The curators' settings for where files should be kept, and how a file's sites count toward them.
import ./file { File }
import ./terms { is_first_at_site }

pub type MinSites = Int where 1 <= it <= 10

// A site that's in neither list is holding.
pub data Policy { min_sites: MinSites = 1, receiving: List<Text> = [], retiring: List<Text> = [] }

pub fn Policy.is_staying(self, site: Str) -> Bool { not @retiring.has(site) }

// How many of the sites that have had a copy of the file aren't retiring, and pass this test.
pub fn Policy.count_sites(self, file: File, counts: pure fn(Str) -> Bool) -> Int {
  claim result == range_list(0, file.replicas.size).count(number => {
    site = file.replicas[number].site
    is_first_at_site(file, number) and not @retiring.has(site) and counts(site)
  })

  var count = 0
  for number, replica in file.replicas {
    invariant count == range_list(0, number).count(done => {
      site = file.replicas[done].site
      is_first_at_site(file, done) and not @retiring.has(site) and counts(site)
    })

    is_first = every earlier in 0..number { file.replicas[earlier].site != replica.site }
    if is_first and @is_staying(replica.site) and counts(replica.site) { count += 1 }
  }

  count
}

pub fn Policy.good_sites(self, file: File) -> Int {
  claim result == terms.good_sites(file, self)

  @count_sites(file, site => {
    file.replicas.any(replica => replica.site == site and file.condition(replica) is :good)
  })
}
